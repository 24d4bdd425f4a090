.welcome {
  display: grid;
  grid-template-columns: repeat(auto-fit, minmax(min(24rem, 100%), 1fr));
  align-content: safe center;
  align-items: center;
  gap: 2rem 4rem;
  padding: 2rem max(1rem, 50% - 35rem);
  overflow: auto;
}

h1 { font: 700 clamp(2.1rem, 4vw, 3.2rem) / 1.1 var(--font-book); letter-spacing: -0.02em; }
h1 mark { padding: 0 0.12em; border-radius: 0.3em 0.1em 0.35em 0.15em; }
.pitch > p { margin-top: 1rem; font-size: 1.1rem; color: var(--muted-foreground); }
.paper { display: grid; gap: 1rem; padding: 1.5rem; }

figure { display: grid; grid-template-columns: 3.5rem 1fr; gap: 1.2rem 0; max-width: 28rem; margin: 2.2rem 0 0; font-size: 1.15rem; }
blockquote { grid-column: 1 / -1; margin: 0; padding: 0; font: 1em/1.5 var(--font-book); color: inherit; }
.arrow { justify-self: center; font-size: 1.6rem; color: var(--ink-line); }

/* The shadows draw the rest of a pile under the card. */
.demo-card {
  padding: 0.5rem;
  border-radius: 0.5rem;
  background: var(--paper);
  box-shadow: var(--paper-shadow), 5px 6px 0 var(--paper), 5px 6px 0 1px var(--border), 10px 12px 0 var(--paper), 10px 12px 0 1px var(--border);
  margin-right: 0.75rem;
  rotate: -1.5deg;
}
