.picker { cursor: crosshair }
.pin { fill: var(--primary); stroke: var(--card); stroke-width: 3 }
