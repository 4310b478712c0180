.facts {
  display: grid;
  grid-template-columns: repeat(auto-fill, minmax(9rem, 1fr));
  gap: 0.6rem 1rem;
  margin: 1.25rem 0 0;
}

.facts dt { color: var(--muted-foreground); font-size: 0.8125rem; }
.facts dd { margin: 0; font-weight: 500; }
.facts del { color: var(--muted-foreground); font-weight: 400; }
.line { grid-column: 1 / -1; }
.line dd { display: flex; flex-wrap: wrap; align-items: center; gap: 0.25rem; }

.move { display: grid; gap: 0.3rem; }
.move h4 { margin: 0; font-size: 0.875rem; }
summary { min-height: 0; padding-block: 0.4rem; }
