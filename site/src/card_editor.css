.editor { display: grid; gap: 0.6rem; padding: 0.8rem 1.15rem; border-top: 1px solid var(--border); }
input { width: 100%; }

.margins { display: flex; flex-wrap: wrap; align-items: center; gap: 0.4rem; font-size: 0.82rem; }
.margins > :first-child { margin-inline-end: auto; }
.stepper { display: inline-flex; align-items: center; border: 1px solid var(--border); border-radius: var(--radius); }

.note { display: flex; align-items: center; gap: 0.5rem; font-size: 0.82rem; color: var(--muted-foreground); }
