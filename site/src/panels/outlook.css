.outlook { display: flex; align-items: center; justify-content: space-between; gap: 8px }
.outlook small { display: block; color: var(--muted-foreground) }

#chance { color: var(--cloud); font-size: 34px; line-height: 1; font-variant-numeric: tabular-nums }

.actions { display: flex; gap: 8px }
.actions :global(button) { flex: 1 }
