/* A face takes its size from the font size of whatever it's drawn in.
   fitting.stet has a measure for each size and space here, so change the two together. */
.face {
  display: flex;
  flex-direction: column;
  gap: 0.6em;
  min-width: 0;
  padding: 0.9em 1.1em;
  font-family: var(--font-book);
  line-height: 1.45;
  overflow-wrap: anywhere;
}

.body { margin-block: auto; }

.title {
  padding-bottom: 0.5em;
  border-bottom: 1px solid var(--ink-line);
  font: 600 0.7em var(--font-sans);
  letter-spacing: 0.03em;
  color: var(--muted-foreground);
}

.headings { margin-bottom: 0.3em; font: 0.75em/1.45 var(--font-sans); color: var(--muted-foreground); }
.source .headings { font-size: 0.9em; }

/* This marks where some of the chapter is left out, between highlights that are far apart. */
.passage + :is(.headings, .passage) { margin-top: 0.5em; padding-top: 0.5em; border-top: 1px dotted var(--muted-foreground); }

.hint { display: flex; gap: 0.4em; font-size: 0.9em; font-style: italic; color: var(--muted-foreground); }
.hint :global(svg) { flex: none; width: 1em; height: 1.45em; color: var(--ink-line); }

/* Only printed cards have this. It's 6.5 points on all of them, whatever the size of their type. */
.card-label { font: calc(6.5em / var(--points)) / 1 var(--font-sans); text-align: end; color: var(--muted-foreground); }

/* These stay inline, so that a comma after one never drops to the next line. */
.blank, .repeat { white-space: nowrap; }

.blank {
  padding-inline: 0.7em;
  border-bottom: 2px solid var(--ink-line);
  border-radius: 0.2em 0.2em 0 0;
  background: var(--ink);
  color: transparent;
}

.repeat { padding-inline: 0.5em; border: 1px dashed var(--ink-line); border-radius: 0.25em; color: var(--ink-line); }

/* The auto margins center the answers and their source in the room that any label leaves. */
.back { text-align: center; }
.answer-list { margin: auto 0 0; padding: 0; font-size: 1.25em; font-weight: 700; list-style: none; }
.answer-list li { margin: 0; }
.numbered { list-style: decimal inside; }
.numbered ::marker { font: 600 0.7em var(--font-sans); color: var(--ink-line); }
.source { margin-bottom: auto; font-size: 0.75em; color: var(--muted-foreground); }
mark { border-radius: 0.15em; color: var(--foreground); }
