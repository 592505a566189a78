.legend {
  position: absolute;
  right: 12px;
  bottom: 12px;
  display: grid;
  gap: 3px;
  margin: 0;
  padding: 8px 12px;
  border: 1px solid var(--border);
  border-radius: var(--radius);
  background: var(--glass);
  color: var(--chart-ink);
  font-size: 12px;
  font-variant-numeric: tabular-nums;
  pointer-events: none;
}

li { display: flex; align-items: center; gap: 5px; margin: 0 }

i { width: 11px; height: 11px; margin-left: 2px; border-radius: 2px; background: var(--cloud) }
.holds-50 { opacity: 0.55 }
.holds-80 { opacity: 0.32 }
.holds-95 { opacity: 0.15 }
