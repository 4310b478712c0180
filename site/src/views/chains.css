.chain {
  display: flex;
  flex-wrap: wrap;
  align-items: center;
  gap: 0.3rem;
  margin: 0;
  padding: 0;
  list-style: none;
  font-size: 0.8125rem;
}

li { display: flex; align-items: center; gap: 0.3rem; margin: 0; }
li :global(svg) { flex: none; color: var(--muted-foreground); }
b { font-weight: 600; }

.cause, .step { padding: 0.15rem 0.55rem; border-radius: 6px; overflow-wrap: anywhere; }
.cause { background: var(--cause-wash); color: var(--primary-text); font-weight: 600; }
.step.gain { background: var(--gain-wash); }
.step.loss { background: var(--loss-wash); }
