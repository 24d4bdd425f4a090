.cards { position: relative; height: 100%; padding: var(--gutter); overflow: auto; outline: none; }
.count { font-size: 0.9rem; color: var(--muted-foreground); }

article { margin-top: 0.9rem; scroll-margin: 1rem; }
.selected { box-shadow: 0 0 0 2px var(--ink-line), 0 6px 20px #3b2c0a24; }
.choose { display: block; width: 100%; font-size: 1.05rem; text-align: start; }

footer { display: flex; align-items: start; gap: 0.25rem; padding: 0 0.6rem 0.7rem 1.15rem; }
.answers { display: flex; flex: 1; flex-wrap: wrap; gap: 0.35rem; min-width: 0; margin: 0; padding: 0; list-style: none; }

.answers li {
  display: flex;
  align-items: center;
  min-height: 1.75rem;
  margin: 0;
  padding-inline: 0.6rem;
  border-radius: 0.4rem;
  background: var(--ink);
  font-weight: 600;
  overflow-wrap: anywhere;
}

.answers li:has(:global(button)) { padding-inline-end: 0; }

/* This takes up some of the padding above it. */
.card-label { margin-top: -0.45rem; padding: 0 1.15rem 0.45rem; font-size: 0.72rem; text-align: end; color: var(--muted-foreground); }
