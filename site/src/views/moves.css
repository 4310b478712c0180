.equation { display: flex; align-items: baseline; gap: 0.7rem; margin: 0; text-align: center; }

.equation b {
  display: block;
  font-size: 1.2rem;
  font-weight: 650;
  line-height: 1.2;
  font-variant-numeric: tabular-nums;
}

.equation small { display: block; color: var(--muted-foreground); font-size: 0.72rem; }
.equation i { color: var(--muted-foreground); font-style: normal; }

.cohort {
  display: flex;
  flex-wrap: wrap;
  gap: 0.35rem 0.75rem;
  padding-top: 0.75rem;
  border-top: 1px solid var(--border);
}

h4 { width: 5.5rem; margin: 0.15rem 0 0; font-size: 0.8125rem; }
.reasons { flex: 1 1 28rem; display: grid; gap: 0.5rem; min-width: 0; }
