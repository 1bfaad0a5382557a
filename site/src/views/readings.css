.readings { display: grid; grid-template-columns: minmax(0, 1fr); gap: 1.25rem; align-items: start }
.bogies, aside { display: grid; gap: 1rem }
.bogies { container-type: inline-size }

.axle { display: flex; align-items: center; gap: 0.75rem; margin-block: 0.5rem 0.25rem; color: var(--muted-foreground) }
.axle::after { content: ""; flex: 1; border-top: 1px solid var(--border) }
.axle h3 { font-size: 0.75rem; letter-spacing: 0.06em; text-transform: uppercase }
.axle label { order: 1; font-size: 0.8rem }
.axle label:has(:checked) { color: var(--destructive); font-weight: 600 }

.serial { margin-block: 0.5rem }
.serial input { max-width: 20rem; scroll-margin-block: 8rem }

@media (min-width: 60rem) {
  .readings { grid-template-columns: minmax(0, 1fr) minmax(20rem, 36%) }
  aside { position: sticky; top: 1rem }
}
