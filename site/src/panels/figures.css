.bar { display: flex; gap: 1px; height: 7px; overflow: hidden; border-radius: 4px }
.bar i { background: var(--craft) }
.bar .trip { opacity: 0.4 }
.bar .spare { background: var(--border) }

ul { display: flex; justify-content: space-between; margin: 4px 0 0; padding: 0; list-style: none }
li { margin: 0; color: var(--muted-foreground); font-size: 11.5px }

.spacing { margin: 0; color: var(--muted-foreground); font-size: 13px }
.spacing b { color: var(--foreground) }

.product { display: grid; grid-template-columns: repeat(3, 1fr); gap: 0; margin: 0; text-align: center }
.product div { position: relative; display: block }
.product dt { color: var(--muted-foreground); font-size: 12px }
.product dd { margin: 0; font-size: 18px; font-weight: 600; font-variant-numeric: tabular-nums }
.product div::before { position: absolute; bottom: 3px; left: -4px; color: var(--muted-foreground) }
.product div:nth-child(1) { color: var(--cloud) }
.product div:nth-child(2)::before { content: "×" }
.product div:nth-child(3)::before { content: "=" }
.product div:nth-child(3) { color: var(--craft) }
