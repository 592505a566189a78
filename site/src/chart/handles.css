.tag { pointer-events: none }
.stalk { stroke: var(--craft) }
.knob { color: var(--background) }
.knob > circle { fill: var(--craft) }
.corner { fill: var(--background); stroke: var(--craft); stroke-width: 2; cursor: crosshair }
