.action-bar {
  display: flex;
  flex: none;
  align-items: center;
  justify-content: center;
  gap: 0.5rem;
  height: 3.25rem;
  padding-inline: var(--gutter);
  border-top: 1px solid var(--border);
  background: var(--paper);
  overflow: hidden;
}

.linking { background: var(--ink); }
p { max-height: 2lh; overflow: hidden; }
.chosen { text-overflow: ellipsis; white-space: nowrap; font-weight: 600; }
mark { padding: 0.1rem 0.4rem; border-radius: 0.3rem; }
button { flex: none; }
