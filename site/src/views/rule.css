.rule {
  padding: 0.6rem 0.9rem;
  border: 1px solid var(--border);
  border-radius: 10px;
  background: var(--canvas);
}

small { color: var(--muted-foreground); }
ul { margin: 0; padding: 0; list-style: none; }

li {
  display: flex;
  flex-wrap: wrap;
  align-items: center;
  gap: 0 0.3rem;
  min-height: 1.75rem;
  margin: 0;
}

b { font-weight: 600; }
.verdict { display: flex; }
