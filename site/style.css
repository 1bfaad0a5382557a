@import "stet/look";

@palette { color: #1f4e79 }

:root {
  --radius: 8px;
  --paper: light-dark(#f5f2ea, #0c0f13);
  --navy: #14304d;
  --cream: #f6efdc;
  --brass: #f4c04e;
  --steel: light-dark(#66727f, #93a0ae);
  --sound: light-dark(#2b8a5c, #4cc38a);
  --cut: light-dark(#d47a06, #f5a93b);
  --replace: light-dark(#cc3a30, #f47067);
  --questioned: light-dark(#7a4fd0, #b197fc);
}

html, body { background: var(--paper); font-variant-numeric: tabular-nums }

/* A wheel's state has the same color in every drawing and label. */
[data-mark="unmeasured"] { --mark: var(--input) }
[data-mark="sound"] { --mark: var(--sound) }
[data-mark="cut"] { --mark: var(--cut) }
[data-mark="replace"] { --mark: var(--replace) }
[data-mark="questioned"] { --mark: var(--questioned) }

.screen { display: grid; grid-template-columns: minmax(0, 1fr); gap: 1.25rem }
.screen > header { display: flex; flex-wrap: wrap; align-items: end; justify-content: space-between; gap: 1rem }
h1 { font-size: clamp(1.6rem, 4vw, 2.25rem); letter-spacing: -0.02em }
h1, h2, h3, p { margin-block: 0 }
hgroup p { margin-top: 0.25rem }
#top { scroll-margin-top: 10rem; outline: none }
.card { border: 1px solid var(--border); background: var(--card) }
section.card { padding: 1.25rem }
.card.empty { padding-block: 3rem }
.empty { --tram-height: 9rem }
[role="tab"] { font-size: 1rem }
[role="tabpanel"] { margin: 0; padding: 0 }
.verdict { font-size: 1.4rem }

.notice {
  display: flex;
  flex-wrap: wrap;
  align-items: center;
  gap: 0.5rem 0.75rem;
  max-width: none;
  padding: 0.75rem 1rem;
  border-radius: var(--radius);
  background: color-mix(in oklab, var(--mark) 13%, var(--card));
  color: var(--mark);
}

.notice > :is(p, span) { flex: 1 1 14rem; color: var(--foreground) }
.notice button { border: 1px solid var(--mark); background: var(--card) }

.wheel-chip {
  display: inline-grid;
  place-items: center;
  width: 2.5rem;
  height: 2.5rem;
  border: 4px solid var(--mark);
  border-radius: 50%;
  font-size: 0.85rem;
}

[data-mark="unmeasured"] > .wheel-chip { border: 2px dashed var(--mark) }

.legend { display: flex; flex-wrap: wrap; gap: 0.4rem 1.25rem; margin: 0; padding: 0; color: var(--muted-foreground); font-size: 0.8rem }
.legend li { display: flex; align-items: center; gap: 0.4rem; margin: 0 }
.legend li::before { content: ""; box-sizing: border-box; width: 0.85rem; height: 0.85rem; border: 3px solid var(--mark); border-radius: 50% }

/* On a phone a chart scrolls sideways, so that its labels stay large enough to read. */
.chart { overflow-x: auto }
.chart svg { display: block; width: 100%; max-width: none; font-size: 13px }
@media screen { .chart svg { min-width: 50rem } }

@media print {
  :root { --font-size: 11px; font-size: 12px; print-color-adjust: exact }
  html, body { background: none }
  .screen-only, [role="tablist"] { display: none }
  .card { break-inside: avoid }
}
