header {
  grid-column: 1 / -1;
  display: flex;
  align-items: center;
  gap: 1rem;
  height: 3.25rem;
  padding-inline: 1.25rem;
  border-bottom: 1px solid var(--border);
  background: var(--card);
}

h1 { display: flex; align-items: center; gap: 0.5rem; margin: 0; font-size: 1.2rem; }
h1 :global(svg) { color: var(--primary-text); }

p {
  margin: 0;
  overflow: hidden;
  color: var(--muted-foreground);
  text-overflow: ellipsis;
  white-space: nowrap;
}

.buttons { flex: none; display: flex; gap: 0.25rem; margin-inline-start: auto; }

@media (max-width: 30rem) {
  header { gap: 0.25rem; padding-inline: 1rem 0.25rem; }
  .buttons { gap: 0; }
  .buttons button { padding-inline: 0.5rem; }
  .buttons :global(svg) { display: none; }
}
