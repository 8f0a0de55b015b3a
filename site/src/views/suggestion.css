.suggestion {
  display: grid;
  gap: 0.4rem;
  padding: 0.5rem 0.75rem;
  border: 1px solid color-mix(in srgb, var(--primary) 35%, transparent);
  border-radius: var(--radius);
  background: color-mix(in srgb, var(--primary) 8%, transparent);
  font-size: 0.8125rem;
  break-inside: avoid;
}

h3,
p,
ul,
li {
  margin: 0;
}

h3 {
  color: var(--primary-text);
  font-family: var(--font-sans);
  font-size: 0.8125rem;
}

ul {
  padding-inline-start: 1.1rem;
}

.size {
  font-size: 1rem;
  font-weight: 600;
}
