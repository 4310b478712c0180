aside {
  display: flex;
  flex-direction: column;
  min-height: 0;
  border-inline-end: 1px solid var(--border);
  background: var(--card);
  outline: none;
}

.body {
  flex: 1;
  display: grid;
  gap: 1rem;
  align-content: start;
  padding: 1.25rem;
  overflow-y: auto;
}

h2 { margin: 0; font-size: 1.05rem; }
p { margin: 0; }
h2 + p { margin-top: -0.5rem; }

footer {
  display: flex;
  gap: 0.5rem;
  padding: 0.875rem 1.25rem;
  border-top: 1px solid var(--border);
}

footer .primary { flex: 1; }

.ideas { display: grid; gap: 0.5rem; }

.idea {
  display: flex;
  align-items: center;
  justify-content: space-between;
  gap: 0.5rem;
  padding: 0.65rem 0.8rem;
  border: 1px solid var(--border);
  border-radius: 10px;
  text-align: start;
}

.idea:hover { border-color: var(--primary); background: var(--canvas); }
.idea :global(svg) { flex: none; color: var(--primary-text); }

strong { font-weight: 600; }

small {
  display: block;
  color: var(--muted-foreground);
  font-size: 0.8125rem;
  overflow-wrap: anywhere;
}

.summary { display: grid; gap: 0.5rem; }
.summary dl { display: grid; grid-template-columns: 1fr 1fr; gap: 0.5rem; margin: 0; }
.summary dl div { padding: 0.6rem 0.8rem; border-radius: 10px; }
.summary dt { color: inherit; font-size: 0.8125rem; }
.summary dd { margin: 0; font-size: 1.75rem; font-weight: 650; line-height: 1.15; }
.summary .gain { background: var(--gain-wash); }
.summary .loss { background: var(--loss-wash); }
.summary p { display: flex; align-items: center; gap: 0.5rem; }
.summary :global(svg) { flex: none; }
.reach { color: var(--muted-foreground); }
.emptied, .replaced { color: var(--loss); font-weight: 600; }

.calm {
  padding: 0.75rem;
  border-radius: 10px;
  background: var(--gain-wash);
  color: var(--gain);
  font-weight: 600;
}

.staged { display: grid; gap: 0.5rem; margin: 0; padding: 0; list-style: none; }

.staged li {
  display: grid;
  grid-template-columns: auto minmax(0, 1fr) auto;
  align-items: start;
  margin: 0;
  padding: 0.55rem 0.35rem 0.55rem 0.8rem;
  border: 1px solid var(--border);
  border-inline-start: 3px solid var(--primary);
  border-radius: 8px;
  overflow-wrap: anywhere;
}

.ordinal { margin-inline-end: 0.6rem; color: var(--primary-text); font-weight: 650; }
.accept { grid-column: 2; justify-self: start; margin-top: 0.4rem; }
.staged .link { font-size: 0.8125rem; }
.rows { max-height: 16rem; overflow-y: auto; font-size: 0.8125rem; }
.rows p { padding-block: 0.3rem; border-top: 1px solid var(--border); }

@media (max-width: 56rem) {
  aside { border-inline-end: 0; border-bottom: 1px solid var(--border); }
  .body { grid-template-columns: minmax(0, 1fr); gap: 0.75rem; padding: 1rem; }
  .ideas { display: flex; overflow-x: auto; }
  .idea { flex: none; width: 16.5rem; }
  footer { position: fixed; inset: auto 0 0; z-index: 5; background: var(--card); }
}
