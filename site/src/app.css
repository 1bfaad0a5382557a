.bar, main { padding-inline: max(1rem, 3vw, calc(50% - 38rem)) }
main { padding-block: 1.75rem 4rem }

.bar { display: flex; flex-wrap: wrap; align-items: center; gap: 0 1.5rem; background: var(--navy) }
.bar a { color: var(--cream); text-decoration: none; outline-color: var(--brass) }
.name { display: flex; align-items: center; gap: 0.4rem; min-height: 3.5rem; font-size: 1.1rem; font-weight: 700 }
.name img { width: 2.25rem; margin-inline-start: -0.3rem }

nav { display: flex; gap: 1.25rem; margin-inline-start: auto }
nav a { padding-block: 0.6rem; font-weight: 500 }
nav a:hover, nav a[aria-current] { box-shadow: 0 2px var(--brass) }

@media print {
  .bar { display: none }
  main { padding: 0 }
}
