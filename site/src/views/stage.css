.stage {
  position: relative;
  min-width: 0;
  min-height: 0;
  overflow: hidden;
  background: var(--sky);
}

.model {
  display: block;
  width: 100%;
  height: 100%;
  cursor: grab;
  touch-action: none;
  user-select: none;
  outline-offset: -3px;
}

.controls {
  position: absolute;
  inset: auto 0.75rem 0.75rem;
  display: flex;
  flex-wrap: wrap;
  gap: 0.5rem;
  justify-content: center;
  pointer-events: none;
}

.controls > * {
  pointer-events: auto;
}

.toggle {
  display: flex;
  gap: 0.5rem;
  align-items: center;
  padding: 0 0.6rem;
  border-radius: var(--radius);
  background: var(--muted);
  font-size: 0.8125rem;
}

.stage > :global(.legend) {
  position: absolute;
  inset: 0.75rem 1rem auto;
  pointer-events: none;
}
