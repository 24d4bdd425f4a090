.chapters { flex: 0 1 auto; min-width: 0; }
strong { overflow: hidden; text-overflow: ellipsis; white-space: nowrap; color: var(--foreground); }
.edit { width: 46rem; }
span { line-height: 0; }

/* A phone has no room for the name, which is left for screen readers. */
@media (max-width: 500px) {
  strong { position: absolute; width: 1px; clip-path: inset(50%); }
}
