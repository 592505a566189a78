.chart { position: relative; overflow: hidden; background: var(--sea); container-type: size }

#chart {
  position: absolute;
  inset: 0;
  width: 100%;
  height: 100%;
  touch-action: none;
  user-select: none;
  cursor: grab;
  outline-offset: -2px;
}

#chart:not(:focus-visible) { outline: none }

/* A dark edge keeps each label readable over the cloud. */
#chart :global(text) {
  paint-order: stroke;
  stroke: rgb(8 26 44 / 0.75);
  stroke-width: 3;
  stroke-linejoin: round;
}

.zoom {
  position: absolute;
  right: 12px;
  bottom: 96px;
  display: grid;
  border: 1px solid var(--border);
  border-radius: var(--radius);
  background: var(--glass);
}

@container (max-width: 600px) {
  .zoom { right: 6px; bottom: 62px }
}
