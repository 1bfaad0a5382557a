.series-1 { --mark: var(--chart-1) }
.series-2 { --mark: var(--chart-2) }
.series-3 { --mark: var(--chart-3) }
.series-4 { --mark: var(--chart-4) }
.series-5 { --mark: var(--chart-5) }
.series-6 { --mark: var(--chart-6) }

polyline { fill: none; stroke: var(--mark); stroke-width: 2.5; stroke-linejoin: round }
circle { fill: var(--card); stroke: var(--mark); stroke-width: 3 }
.day { fill: var(--muted-foreground) }
