.findings {
  display: grid;
  gap: 0.75rem;
  align-content: start;
  padding: 1rem;
}

.verdict {
  padding-inline-start: 0.75rem;
  border-inline-start: 4px solid var(--tone);
}

.verdict h2 {
  margin: 0;
  font-size: 1.25rem;
  line-height: 1.25;
}

.verdict p,
.requirement {
  color: var(--muted-foreground);
}

p,
h3,
ul {
  margin: 0;
  padding: 0;
}

.conflict {
  padding: 0.5rem 0.75rem;
  font-size: 0.8125rem;
}

.finding {
  display: grid;
  grid-template-columns: 1fr auto;
  gap: 0.1rem 0.5rem;
  margin: 0;
  padding-block: 0.6rem;
  border-top: 1px solid var(--border);
  font-size: 0.8125rem;
}

.finding h3 {
  font-family: var(--font-sans);
  font-size: 0.875rem;
}

.finding > :nth-child(2),
.show {
  justify-self: end;
}

.finding[data-status="broken"] .outcome {
  color: var(--tone);
  font-weight: 600;
}

.show {
  display: flex;
  gap: 0.35em;
  font-size: inherit;
}

.requirement {
  grid-column: 1 / -1;
  overflow-wrap: anywhere;
}
