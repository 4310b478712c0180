.stale {
  display: grid;
  gap: 0.5rem;
  padding: 0.75rem;
  border-radius: 10px;
  background: var(--mixed-wash);
  font-size: 0.8125rem;
  overflow-wrap: anywhere;
}

p { margin: 0; }

.stale button {
  border: 1px solid var(--mixed);
  background: var(--card);
  color: var(--mixed);
  font-weight: 600;
  white-space: normal;
}
