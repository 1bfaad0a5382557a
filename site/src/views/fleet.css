.tools { display: flex; gap: 0.5rem }
.tools input { width: 10rem }

.fleet {
  --tram-height: 8rem;
  display: grid;
  grid-template-columns: repeat(auto-fill, minmax(min(100%, 27rem), 1fr));
  gap: 1rem;
  margin: 0;
  padding: 0;
  list-style: none;
}

.card { position: relative; display: grid; gap: 0.75rem; margin: 0; transition: border-color 0.15s }
.card:hover { border-color: var(--ring) }
.summary { font-weight: 500 }
footer p { flex: 1 1 20rem }

/* The link covers its whole card. */
h2 a { color: inherit; font-size: 1.2rem; text-decoration: none }
h2 a::after { content: ""; position: absolute; inset: 0 }
footer :global(button) { border: 1px solid var(--border); background: var(--card) }
