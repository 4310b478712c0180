.impact {
  display: grid;
  gap: 0.75rem;
  padding: 0.9rem 1.1rem;
  border: 1px solid var(--border);
  border-radius: 12px;
  background: var(--card);
}

header {
  display: flex;
  flex-wrap: wrap;
  align-items: center;
  justify-content: space-between;
  gap: 0.5rem 1rem;
}

h3 { display: inline; margin: 0 0.5rem 0 0; font-size: 1rem; overflow-wrap: anywhere; }

header p {
  margin: 0;
  color: var(--muted-foreground);
  font-size: 0.8125rem;
  overflow-wrap: anywhere;
}

h3 :global(.group-link) { color: inherit; }
