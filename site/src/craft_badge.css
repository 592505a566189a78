.craft-badge { color: var(--craft) }
.craft-badge > circle { fill: var(--background); stroke: var(--craft) }
