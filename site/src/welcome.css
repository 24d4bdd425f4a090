.welcome {
  display: grid;
  grid-template-columns: repeat(auto-fit, minmax(min(24rem, 100%), 1fr));
  align-content: safe center;
  align-items: center;
  gap: 2rem 4rem;
  padding: 2rem max(1rem, 50% - 35rem);
  overflow: auto;
}

h1 { font: 700 clamp(2.1rem, 4vw, 3.2rem) / 1.1 var(--font-book); letter-spacing: -0.02em; }
h1 mark { padding: 0 0.12em; border-radius: 0.3em 0.1em 0.35em 0.15em; }
.pitch > p { margin-top: 1rem; font-size: 1.1rem; color: var(--muted-foreground); }
.paper { display: grid; gap: 1rem; padding: 1.5rem; }
