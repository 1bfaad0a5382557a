.tram { display: block; width: 100%; max-height: var(--tram-height, none) }
.wire { stroke: var(--input); stroke-width: 0.75 }
.rail { stroke: var(--steel); stroke-width: 3 }
.pantograph { fill: none; stroke: var(--steel); stroke-width: 2; stroke-linejoin: round; stroke-linecap: round }
.bellows, .hub { fill: #4b5563 }
.body { fill: var(--cream); stroke: #c9bfa3; stroke-width: 0.75 }
.skirt { fill: #1f4e79 }
.glass { fill: #8fb0c7 }
.lamp { fill: var(--brass) }
.tire { fill: var(--card); stroke: var(--mark); stroke-width: 6; transition: stroke 0.2s }
[data-mark="unmeasured"] .tire { stroke-dasharray: 4 2.8 }
