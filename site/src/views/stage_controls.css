.controls {
  position: absolute;
  inset: auto 0.75rem 0.75rem;
  display: flex;
  flex-wrap: wrap;
  gap: 0.5rem;
  justify-content: center;
  pointer-events: none;
}

.controls > * {
  pointer-events: auto;
}

.toggle input {
  margin: 0;
}

.toggle {
  display: flex;
  gap: 0.5rem;
  align-items: center;
  padding: 0 0.6rem;
  border-radius: var(--radius);
  background: var(--muted);
  font-size: 0.8125rem;
}

/* A finger turns the model more easily than these do, and they'd cover it. */
@media (max-width: 600px) {
  .side {
    display: none;
  }
}
