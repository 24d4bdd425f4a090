@import "stet/look";

@palette { color: #b7791f; gray: warm; buttons: ink }

:root {
  --font-book: "Iowan Old Style", Charter, "Palatino Linotype", Georgia, "Liberation Serif", serif;
  --desk: light-dark(#f4f0e7, #191715);
  --paper: light-dark(#fffefb, #26231f);
  --paper-shadow: 0 0 0 1px light-dark(#4a38101a, #ffffff14), 0 2px 8px #3b2c0a14;
  --gutter: clamp(0.6rem, 2vw, 1.5rem);
}

/* Each card has one of five highlighters. --ink is its wash, and --ink-line is for its underlines. */
:root, [data-ink="0"] { --ink: light-dark(#ffe98a, #62500f); --ink-line: light-dark(#b88a00, #e8c547); }
[data-ink="1"] { --ink: light-dark(#bff0c4, #1f5531); --ink-line: light-dark(#2f9147, #6fd48b); }
[data-ink="2"] { --ink: light-dark(#ffd0df, #6d2c44); --ink-line: light-dark(#d1477a, #f58fb4); }
[data-ink="3"] { --ink: light-dark(#c4e4ff, #1f4a70); --ink-line: light-dark(#2b7fc7, #7dbdf5); }
[data-ink="4"] { --ink: light-dark(#e2d5ff, #4b3980); --ink-line: light-dark(#7d57d1, #b59df5); }

p, h1, h2, h3, h4 { margin: 0; }
dialog > :is(h2, p) { margin-bottom: 0.75rem; }
mark { background: var(--ink); color: inherit; }

.paper { background: var(--paper); border-radius: 0.5rem; box-shadow: var(--paper-shadow); }

@media screen {
  .app { display: flex; flex-direction: column; height: 100dvh; background: var(--desk); }
  .app > main { flex: 1; min-height: 0; }
  [role="tabpanel"], .workspace { height: 100%; }
}

[role="tabpanel"] { margin: 0; padding: 0; outline-offset: -2px; }

/* Equal margins keep the cards centered, so that the two sides of a sheet line up. */
@page { size: portrait; margin: 12mm; }
