form { max-width: none; }
h2 { margin: 0; }
footer { display: flex; flex-wrap: wrap; align-items: center; justify-content: end; }
.hint { flex: 1 1 10rem; margin: 0; }

.effects {
  display: grid;
  gap: 0.5rem;
  padding: 0.75rem 1rem;
  border-radius: 10px;
  background: var(--cause-wash);
}

.effects p { margin: 0; font-weight: 600; }
ul { display: flex; flex-wrap: wrap; gap: 0.3rem; margin: 0; padding: 0; list-style: none; }
ul:empty { display: none; }

li {
  margin: 0;
  padding: 0.1rem 0.5rem;
  border-radius: 6px;
  background: var(--card);
  font-size: 0.8125rem;
}

li.is-emptied { color: var(--loss); }
