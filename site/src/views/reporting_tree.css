.org {
  max-height: calc(100dvh - 12rem);
  padding: 0.5rem;
  border: 1px solid var(--border);
  border-radius: 12px;
  background: var(--card);
}

.entry { display: flex; align-items: center; gap: 0.5rem; min-width: 0; white-space: nowrap; }
b { font-weight: 600; }
small { overflow: hidden; color: var(--muted-foreground); text-overflow: ellipsis; }
