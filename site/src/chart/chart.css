.chart { position: relative; overflow: hidden; background: var(--sea); container-type: size }

#chart {
  position: absolute;
  inset: 0;
  width: 100%;
  height: 100%;
  touch-action: none;
  user-select: none;
  cursor: grab;
  outline-offset: -2px;
}

#chart:not(:focus-visible) { outline: none }

/* A dark edge keeps each label readable over the cloud. */
#chart :global(text) {
  paint-order: stroke;
  stroke: rgb(8 26 44 / 0.75);
  stroke-width: 3;
  stroke-linejoin: round;
}

/* One grid holds these, so that none can lie over another. The chart gets the presses between them. */
.controls {
  position: absolute;
  inset: auto 12px 12px;
  display: grid;
  grid-template: "timeline zoom" "timeline legend" / minmax(142px, 1fr) auto;
  align-items: end;
  gap: 6px;
  pointer-events: none;
}

.zoom {
  grid-area: zoom;
  justify-self: end;
  display: grid;
  border: 1px solid var(--border);
  border-radius: var(--radius);
  background: var(--glass);
  pointer-events: auto;
}

@container (max-width: 600px) {
  .controls { inset: auto 6px 6px }
}

/* There's no room here for the legend beside the timeline. */
@container (width < 320px) {
  .controls { grid-template: "legend zoom" "timeline timeline" / minmax(0, 1fr) auto }
}
