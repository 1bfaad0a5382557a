.gridline { stroke: var(--foreground); opacity: 0.08 }
.tick { fill: var(--muted-foreground); text-anchor: end; dominant-baseline: central }
.scrap-line { stroke: var(--replace); stroke-width: 1.5; stroke-dasharray: 6 4 }
.scrap-label { fill: var(--destructive); text-anchor: end }
