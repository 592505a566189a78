.craft {
  display: grid;
  gap: 10px;
  margin: 0;
  padding: 5px 8px 5px 12px;
  border: 1px solid var(--border);
  border-radius: var(--radius);
  background: var(--card);
  outline: none;
}

.open { padding-bottom: 12px; border-color: color-mix(in srgb, var(--craft) 55%, var(--card)) }

header { display: flex; align-items: center; gap: 4px; min-height: 34px }

.name { display: flex; flex: 1; align-self: stretch; justify-content: start; gap: 8px }
.name :global(svg) { width: 20px; height: 20px; color: var(--craft) }
.name small { color: var(--muted-foreground) }

.alone { color: var(--craft); font-variant-numeric: tabular-nums }

p { margin: 0 0 4px; font-size: 13px }

.fields { display: grid; grid-template-columns: repeat(4, minmax(0, 1fr)); align-items: end; gap: 6px }
.fields label { gap: 2px; color: var(--muted-foreground); font-size: 12px; font-weight: normal; white-space: nowrap }
.fields input { color: var(--foreground) }
.fields input:invalid { border-color: var(--destructive) }
.fields button { grid-column: 1 / -1 }

/* Four labels don't fit across the narrowest phones. */
@media (max-width: 359px) {
  .fields { grid-template-columns: repeat(2, minmax(0, 1fr)) }
}
