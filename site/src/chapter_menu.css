.chapters { flex: 0 1 auto; min-width: 0; }
strong { overflow: hidden; text-overflow: ellipsis; white-space: nowrap; color: var(--foreground); }
.edit { width: 46rem; }
