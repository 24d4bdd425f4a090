header {
  display: flex;
  flex: none;
  align-items: center;
  gap: 0 0.5rem;
  padding: 0 var(--gutter);
  border-bottom: 1px solid var(--border);
  background: var(--paper);
}

.side { display: flex; flex: 1; align-items: center; gap: 0.5rem; min-width: 0; height: 3.25rem; }
.tools { justify-content: end; gap: 0.25rem; }
.logo { flex: none; padding: 0.55rem; border-radius: 0.6rem; background: var(--ink); line-height: 0; }

header :global([role="tablist"]) { align-self: stretch; border: 0; box-shadow: none; }
header :global([role="tab"]) { height: auto; font-size: 1rem; }

@media print {
  header { display: none; }
}
