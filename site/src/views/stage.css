.stage {
  position: relative;
  min-width: 0;
  min-height: 0;
  overflow: hidden;
  background: var(--sky);
}

.model {
  display: block;
  width: 100%;
  height: 100%;
  cursor: grab;
  touch-action: none;
  user-select: none;
  outline-offset: -3px;
}

.captions {
  position: absolute;
  inset: 0.75rem 1rem auto;
  pointer-events: none;
}

.headline {
  color: var(--tone);
}

/* The review has its own headline, which is in sight on a wide screen. */
@media (min-width: 1000px) {
  .headline {
    display: none;
  }
}

.handle {
  cursor: move;
}

.handle circle {
  fill: #fff;
  stroke: #1f6f7c;
  stroke-width: 2;
}

.handle path {
  fill: none;
  stroke: #1f6f7c;
  stroke-width: 1.8;
  stroke-linecap: round;
  stroke-linejoin: round;
}

.handle text {
  fill: #12343a;
  stroke: #fff;
  stroke-width: 5;
  stroke-linejoin: round;
  paint-order: stroke;
  font-size: 18px;
  font-weight: 600;
  text-anchor: middle;
}

/* The picture is shrunk on a phone, and a finger isn't. */
@media (max-width: 600px) {
  .knob {
    scale: 1.8;
  }
}
