.tram-band, .key-tram { --shade: color-mix(in oklab, var(--chart-1) 9%, transparent) }
.bogie-band, .key-bogie { --shade: color-mix(in oklab, var(--chart-1) 22%, transparent) }
.tram-band, .bogie-band { fill: var(--shade) }

.pull { fill: none; stroke: var(--steel); stroke-width: 1.25; stroke-dasharray: 2 4; stroke-linecap: round }
.drop { stroke: var(--mark); stroke-width: 5 }
.measured { fill: var(--card); stroke: var(--steel); stroke-width: 2.5 }
.size { fill: var(--mark); stroke: var(--card); stroke-width: 1.5 }

text { fill: var(--foreground); font-weight: 600; text-anchor: middle }
.bogie { fill: var(--muted-foreground) }

.key-measured { --mark: var(--steel) }
.legend .key-solid::before { background: var(--mark) }
.legend .key-pull::before { width: 1.25rem; height: 0; border: 0; border-top: 2px dotted var(--steel); border-radius: 0 }
.legend :is(.key-tram, .key-bogie)::before { width: 1.25rem; border: 0; border-radius: 3px; background: var(--shade) }
