.wheel { display: grid; grid-template-columns: auto repeat(3, minmax(0, 1fr)) 7rem; align-items: center; gap: 0 0.75rem; padding-block: 0.2rem }
label { gap: 0.1rem; align-self: start }
label span, small { min-height: 1.1rem; font-size: 0.75rem }
input { width: 100%; min-height: 2.5rem; font-size: 1.05rem; font-weight: 500; scroll-margin-block: 8rem }
input.questioned { border-color: var(--questioned); box-shadow: 0 0 0 1px var(--questioned) }

.outcome { color: color-mix(in oklab, var(--mark) 70%, var(--foreground)); font-weight: 600; text-align: end }
[data-mark="unmeasured"] .outcome { font-weight: 400 }

.question { margin-block: 0.25rem 0.5rem }

@container (width < 32rem) {
  .wheel { grid-template-columns: repeat(3, minmax(0, 1fr)); gap: 0.25rem 0.5rem; padding-block: 0.5rem }
  .outcome { grid-area: 1 / 2 / 2 / 4 }
}
