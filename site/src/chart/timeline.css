.timeline {
  grid-area: timeline;
  display: grid;
  grid-template-columns: auto minmax(0, 1fr);
  align-items: center;
  gap: 0 8px;
  width: 280px;
  padding: 6px 12px 6px 6px;
  border: 1px solid var(--border);
  border-radius: var(--radius);
  background: var(--glass);
  pointer-events: auto;
}

.timeline :global(button) { grid-row: span 2 }

p {
  display: flex;
  flex-wrap: wrap;
  justify-content: space-between;
  gap: 0 6px;
  margin: 0;
  font-size: 13px;
  font-variant-numeric: tabular-nums;
}

span { color: var(--chart-ink) }
input { position: relative; display: block; width: 100%; height: 20px; min-height: 0; margin: 0 }

.slider { position: relative }
.search-hour { position: absolute; top: 4px; bottom: 4px; width: 2px; translate: -1px; background: var(--chart-ink) }

@container (max-width: 600px) {
  .timeline { gap: 0; width: auto; padding: 5px 6px 5px 0 }
  p { font-size: 11px; white-space: nowrap }
}
