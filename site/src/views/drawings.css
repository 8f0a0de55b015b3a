figure {
  display: grid;
  gap: 0.3rem;
  align-content: start;
  margin: 0;
  break-inside: avoid;
}

figure > svg {
  width: 100%;
  height: auto;
  border: 1px solid var(--border);
  background: #deeaf0;
}

figcaption {
  margin: 0;
  color: var(--muted-foreground);
  font-size: 0.75rem;
}

.drawings {
  display: grid;
  gap: 0.3rem 1rem;
  break-inside: avoid;
}

@media print, (min-width: 640px) {
  .drawings {
    grid-template-columns: 440fr 560fr;
  }

  .drawing:first-child {
    grid-row: span 2;
  }
}

.ground,
[data-purpose] path {
  fill: none;
  stroke: #1d2326;
  stroke-width: 1.2;
}

[data-purpose="lot_line"] path {
  stroke: #4b6140;
  stroke-dasharray: 9 3 2 3;
}

[data-purpose="daylight"] path {
  stroke: #b97c00;
  stroke-width: 1.8;
  stroke-dasharray: 6 3;
}

/* model/dimensions.stet leaves room for letters of this size. */
text {
  fill: #1d2326;
  stroke: #fff;
  stroke-width: 3.5;
  stroke-linejoin: round;
  paint-order: stroke;
  font-size: 14px;
  font-weight: 600;
  text-anchor: middle;
}

[data-purpose="lot_line"] text {
  fill: #4b6140;
  font-size: 12px;
}
