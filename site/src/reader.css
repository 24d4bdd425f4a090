.scroller { flex: 1; min-height: 0; padding: var(--gutter); overflow: auto; }

article {
  max-width: 44rem;
  margin: 0 auto;
  padding: calc(var(--gutter) * 1.5) calc(var(--gutter) * 2);
  font: 1.2rem/1.75 var(--font-book);
  overflow-wrap: anywhere;
}

article > * + * { margin-top: 0.9em; }
h2 { font: 700 1.25em/1.4 var(--font-book); }
p + h2 { margin-top: 1.4em; }
h2 + p { margin-top: 0.4em; }
