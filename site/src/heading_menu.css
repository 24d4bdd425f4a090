/* The button sits in the page's margin, level with its paragraph's first line. It has no icon,
   since one for each paragraph would slow a long chapter down. */
button {
  float: inline-start;
  width: 1.75rem;
  min-width: 0;
  height: 1.75rem;
  min-height: 0;
  margin-block: 0.25rem -0.5rem;
  margin-inline-start: -1.9rem;
  font: 600 0.8rem var(--font-sans);
  scroll-margin: 3em;
}

button::before { content: "¶"; }
button[data-level]::before { content: "H" attr(data-level); }
button:not(:hover) { color: color-mix(in srgb, var(--muted-foreground) 80%, var(--paper)); }
