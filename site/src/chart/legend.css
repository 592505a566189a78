.legend {
  grid-area: legend;
  justify-self: start;
  display: grid;
  gap: 3px;
  margin: 0;
  padding: 8px 12px;
  border: 1px solid var(--border);
  border-radius: var(--radius);
  background: var(--glass);
  color: var(--chart-ink);
  font-size: 12px;
  font-variant-numeric: tabular-nums;
}

li { display: flex; align-items: center; gap: 5px; margin: 0 }

i { width: 11px; height: 11px; margin-left: 2px; border-radius: 2px }
.holds-50 { background: var(--inner-shade); opacity: 0.55 }
.holds-80 { background: var(--middle-shade); opacity: 0.4 }
.holds-95 { background: var(--outer-shade); opacity: 0.3 }

@container (max-width: 600px) {
  .legend { padding: 6px; font-size: 11px }
  .shades { display: none }
}
