.roof {
  display: grid;
  justify-items: center;
  padding-block: 0.35rem 0.1rem;
}

.roof svg {
  width: 2rem;
  height: auto;
  fill: none;
  stroke: currentColor;
  stroke-width: 1.5;
  stroke-linecap: round;
  stroke-linejoin: round;
}
