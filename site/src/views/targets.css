.wheel-chip { width: 1.9rem; height: 1.9rem; border-width: 3px; font-size: 0.68rem }
.target { font-size: 1.05rem }
.target[data-mark="sound"] { color: var(--muted-foreground); font-weight: 400 }
.target[data-mark="replace"] { color: var(--destructive) }
.why { white-space: normal }
.window { white-space: nowrap }

/* A reason of two lines is no taller than its wheel's chip, so the longest table fits one page. */
@media print { .why { display: block; font-size: 0.85rem; line-height: 1.1 } }

/* On a phone the table's rows are cards. Each has three lines: the target and its window, the
   readings and the cut, and the reason. The rows and cells are the data table's. */
@media screen and (width <= 48rem) {
  .targets :global(tbody tr) { display: flex; flex-flow: row wrap; align-items: center; justify-content: space-between; gap: 0.15rem 0.5rem; padding: 0.5rem 0 }
  .targets :global(tbody tr)::after { content: ""; order: 1; flex-basis: 100% }
  .targets :global(td) { all: unset; display: flex; order: 2; align-items: baseline; gap: 0.25rem; font-size: 0.8rem }
  .targets :global(td)::before { all: unset; content: attr(data-label); color: var(--muted-foreground); font-size: 0.7rem }
  .targets :global(td):has(.wheel-chip, .target, .window) { order: 0; font-size: 0.9rem }
  .targets :global(td):has(.target) { flex: 1 }
  .targets :global(td):has(.why) { flex-basis: 100% }
  .targets :global(td):has(.wheel-chip, .why)::before, .targets :global(td):has(.no-window) { display: none }
}
