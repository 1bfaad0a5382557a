form { max-width: none }
section { display: grid; align-items: start; gap: 1rem 1.5rem }
hgroup { margin: 0 }

@media (min-width: 56rem) { section { grid-template-columns: 2fr repeat(3, minmax(0, 1fr)) } }
