.folding-list {
  display: grid;
  gap: 0.35rem;
  margin: 0;
  padding: 0;
  list-style: none;
}

.folding-list:empty {
  display: none;
}

.folding-row {
  min-width: 0;
  margin: 0;
  border: 1px solid var(--border);
  border-radius: var(--radius);
  background: var(--card);
}

.folding-row.open {
  border-color: var(--primary);
}

.folding-row > button {
  display: grid;
  grid-template-columns: minmax(0, 1fr) auto;
  gap: 0.5rem;
  align-items: center;
  width: 100%;
  padding: 0.45rem 0.7rem;
  text-align: start;
  white-space: normal;
  overflow-wrap: anywhere;
}

small {
  display: block;
  color: var(--muted-foreground);
}

.details {
  display: grid;
  gap: 0.65rem;
  padding: 0.25rem 0.7rem 0.5rem;
}

.remove {
  justify-self: end;
}
