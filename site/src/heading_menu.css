/* The button sits in the page's margin, level with its paragraph's first line. */
button {
  position: absolute;
  inset-block-start: 0.25rem;
  inset-inline-start: -1.9rem;
  width: 1.75rem;
  min-width: 0;
  height: 1.75rem;
  min-height: 0;
  color: var(--muted-foreground);
  scroll-margin: 3em;
}

button:not(:hover) { opacity: 0.7; }
