.names {
  display: flex;
  flex-wrap: wrap;
  align-items: center;
  gap: 0.25rem;
  margin: 0;
  padding: 0;
  list-style: none;
}

li { display: flex; margin: 0; }

.person {
  display: inline-flex;
  align-items: center;
  gap: 0.35rem;
  width: auto;
  min-height: 0;
  padding: 0.15rem 0.6rem 0.15rem 0.15rem;
  border-radius: 999px;
  font-size: 0.8125rem;
  white-space: normal;
}

/* A list can bring a name of any length. It wraps, so that the number after it isn't cut off. */
.name { width: max-content; max-width: min(16rem, 50vw); overflow-wrap: anywhere; text-align: start; }

.person:hover { background: var(--muted); }
.person :global(.avatar) { flex: none; width: 1.5rem; height: 1.5rem; font-size: 0.625rem; }
.more { font-size: 0.8125rem; }

.group-link {
  display: inline;
  width: auto;
  min-height: 0;
  padding: 0;
  color: var(--primary-text);
  font-weight: 600;
  text-align: start;
}

.group-link:hover { background: none; text-decoration: underline; }
