.figures { display: grid; grid-template-columns: repeat(auto-fit, minmax(10rem, 1fr)); gap: 0.75rem; margin: 0 }
.figures .card { display: block; padding: 0.85rem 1rem }
dt, dd { margin: 0; font-size: 0.8rem }
.figure { font-size: clamp(1.1rem, 2.2vw, 1.6rem); font-weight: 700 }
.before { font-weight: 400 }
.before:not(.danger) { color: var(--muted-foreground) }
