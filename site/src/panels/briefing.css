hgroup { margin: 0; padding: 0 4px }
hgroup h2 { margin: 0; font-size: 15px }
hgroup p { margin: 0; font-size: 13px }

.presets { display: grid; grid-template-columns: repeat(2, minmax(0, 1fr)); gap: 6px }
.presets [aria-pressed=true] { border-color: var(--cloud); color: var(--cloud) }

.locked { display: flex; align-items: center; gap: 8px; margin: 0; padding: 0 4px; color: var(--muted-foreground); font-size: 13px }
.locked button { flex: none }
