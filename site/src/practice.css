.practice {
  display: grid;
  grid-template-columns: minmax(0, 42rem);
  place-content: safe center;
  gap: 1.5rem;
  height: 100%;
  padding: var(--gutter);
  overflow: auto;
}

.progress { display: flex; align-items: center; gap: 1rem; color: var(--muted-foreground); }
progress { flex: 1; background: light-dark(#ddd5c4, #3a362f); }

.paper { display: grid; min-height: min(24rem, 55dvh); }
.question { font-size: clamp(1.15rem, 2.6vw, 1.6rem); }

.buttons { display: flex; justify-content: center; gap: 0.75rem; }
button { min-width: 10rem; min-height: 2.75rem; font-size: 1rem; }

.finished { place-content: center; justify-items: center; gap: 1rem; padding: 1rem; }
h2 { font: 700 1.8rem var(--font-book); }
.cheer { padding: 1rem; border-radius: 50%; background: var(--ink); font-size: 2rem; line-height: 0; }

@media (prefers-reduced-motion: no-preference) {
  .question { animation: turn 220ms ease-out; }
}

@keyframes turn {
  from { transform: perspective(80rem) rotateY(-80deg); }
}
