.swatch {
  flex: none;
  width: 0.8em;
  height: 0.8em;
}

.legend {
  display: flex;
  flex-wrap: wrap;
  gap: 0.25rem 1rem;
  margin: 0;
  padding: 0;
  font-size: 0.8125rem;
  list-style: none;
}

.legend li {
  display: flex;
  gap: 0.4em;
  align-items: center;
  margin: 0;
}

/* A window that's hidden behind the wing is dashed, as hidden lines are in any drawing. */
[data-paint="covered"] {
  stroke-dasharray: 4 3;
}

[data-paint="removed"] {
  stroke-dasharray: 6 4;
}

/* These sizes are in inches on the ground. */
.sign {
  fill: #47523f;
  font-size: 34px;
  font-weight: 600;
  letter-spacing: 5px;
  text-anchor: middle;
  text-rendering: geometricPrecision;
  text-transform: uppercase;
  dominant-baseline: central;
}
