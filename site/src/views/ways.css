.ways {
  padding: 0.5rem 0.75rem;
  border: 1px solid color-mix(in srgb, var(--primary) 35%, transparent);
  border-radius: var(--radius);
  background: color-mix(in srgb, var(--primary) 8%, transparent);
  font-size: 0.8125rem;
  break-inside: avoid;
}

h3,
p,
ul,
li {
  margin: 0;
  padding: 0;
}

h3 {
  color: var(--primary-text);
  font-family: var(--font-sans);
  font-size: 0.8125rem;
}

.ways li {
  margin-top: 0.2rem;
  list-style: none;
}

.way {
  display: flex;
  gap: 0.5rem;
  align-items: center;
  justify-content: space-between;
}

.way button {
  flex: none;
  height: 1.5rem;
  min-height: 0;
  padding: 0 0.5rem;
  border: 1px solid color-mix(in srgb, var(--primary) 35%, transparent);
  background: var(--background);
  color: var(--primary-text);
}
