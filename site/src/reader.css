.scroller { position: relative; flex: 1; min-height: 0; padding: var(--gutter); overflow: auto; }

article {
  max-width: 44rem;
  margin: 0 auto;
  padding: calc(var(--gutter) * 1.5) calc(var(--gutter) * 2);
  padding-inline-start: max(2rem, var(--gutter) * 2);
  font: clamp(1.08rem, 2.5vw, 1.2rem) / 1.75 var(--font-book);
  overflow-wrap: anywhere;
  cursor: text;
  -webkit-user-select: none;
  user-select: none;
  /* A finger scrolls up and down, and highlights sideways. */
  touch-action: pan-y pinch-zoom;
}

.block + :where(.block) { margin-top: 0.9em; }
h2 { font: 700 1.55em/1.3 var(--font-book); }
h3 { font: 700 1.25em/1.4 var(--font-book); }
h4 { font: italic 700 1.05em/1.5 var(--font-book); }
:not(.heading) + .heading { margin-top: 1.75em; }
.heading + :not(.heading) { margin-top: 0.4em; }

/* A phone moves a tap to the nearest thing that responds to one. Without an :active rule, a tap on a
   paragraph's first word would go to the button beside it. */
:is(p, h2, h3, h4):active { cursor: text; }

/* The padding fills the gap between lines, so that the pointer is always over some word. */
span { padding-block: 0.32em; scroll-margin: 3em; }
.on-card { background-color: light-dark(#f3eee1, #35312a); }

[data-ink], .stroked { background-image: linear-gradient(transparent 12%, var(--ink) 0 88%, transparent 0); }
.shared { text-decoration: underline double var(--ink-line); text-underline-offset: 0.2em; }
span.stroked { --ink: light-dark(#ffc95c, #8a5d00); }
article:focus-visible { outline: 1px solid var(--ink-line); }
article:focus .caret { background: var(--foreground) content-box; color: var(--paper); }

@media (hover: hover) {
  .word:hover { text-decoration: underline 2px var(--ink-line); text-underline-offset: 0.2em; }
  [data-ink] { cursor: pointer; }
}

@media (forced-colors: active) {
  [data-ink], .stroked { forced-color-adjust: none; background: Mark; color: MarkText; }
}
