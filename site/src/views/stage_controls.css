.controls {
  position: absolute;
  inset: auto 0.75rem 0.75rem;
  display: flex;
  flex-wrap: wrap;
  gap: 0.5rem;
  justify-content: center;
  pointer-events: none;
}

.controls > * {
  pointer-events: auto;
}

.toggle {
  display: flex;
  gap: 0.5rem;
  align-items: center;
  padding: 0 0.6rem;
  border-radius: var(--radius);
  background: var(--muted);
  font-size: 0.8125rem;
}
