.close-up { --gap: 0.5rem }
svg { width: 100%; font-size: 13px }
text { fill: var(--muted-foreground) }

.when-new { fill: var(--muted); stroke: var(--input); stroke-dasharray: 4 3 }
.removed { fill: none }
.removed.is-cut { fill: var(--cut) }
.kept { fill: #5b6775 }
.on-steel { fill: white; font-weight: 700; text-anchor: middle }
.scrap { stroke: var(--replace); stroke-width: 2; stroke-dasharray: 6 4 }
.scrap-size { fill: var(--destructive) }

dl { display: grid; grid-template-columns: repeat(3, 1fr); gap: 0.5rem; margin: 0 }
dl > div { display: block }
dt { font-size: 0.8rem }
dd { margin: 0; font-weight: 600 }

/* It's only of use beside the boxes, and a narrow screen has no room for it there. */
@media (width < 60rem) { .close-up { display: none } }
