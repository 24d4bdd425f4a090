.choice { contain: inline-size; }
.choice > :global(button) { width: 100%; }

.name { flex: 1; min-width: 0; max-width: 28rem; margin-inline-start: calc(var(--indent) * 1rem); overflow: hidden; text-align: start; text-overflow: ellipsis; }
.count { flex: none; margin-inline-start: auto; }

/* The button has one line, but the list gives each name in full. */
:global([role="option"]) .name { padding-block: 0.2rem; white-space: normal; overflow-wrap: anywhere; }

/* Every row leaves room for the chosen one's tick, so that the counts line up. */
.choice :global([role="option"]) { position: relative; padding-inline-end: 2rem; }
.choice :global([role="option"])::after { position: absolute; inset-inline-end: 0.5rem; }
