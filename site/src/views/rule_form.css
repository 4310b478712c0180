.mode { display: flex; flex-wrap: wrap; align-items: center; gap: 0.5rem; margin: 0; }
.mode select { width: auto; }

.clauses { display: grid; gap: 0.5rem; outline: none; }
.clauses > button { justify-self: start; }

.clause {
  display: grid;
  grid-template-columns: 10.5rem 7rem minmax(0, 1fr) auto;
  align-items: start;
  gap: 0.5rem;
}

.clause select, .object > :global(*) { width: 100%; }
.gone { margin: 0.25rem 0 0; font-size: 0.8125rem; }

@media (max-width: 40rem) {
  .clause {
    grid-template-columns: minmax(0, 1fr) 7rem auto;
    padding-bottom: 0.5rem;
    border-bottom: 1px solid var(--border);
  }

  .object { grid-area: 2 / 1 / 3 / -1; }
}

.outdated { display: grid; gap: 0.25rem; justify-items: start; }
.outdated p { margin: 0; }
