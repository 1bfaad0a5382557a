.certificate {
  --tram-height: 10rem;
  display: grid;
  grid-template-columns: repeat(auto-fit, minmax(min(100%, 18rem), 1fr));
  align-items: center;
  gap: 1.5rem;
  overflow-wrap: anywhere;
}

.stack { --gap: 0.6rem }
.remarks { font-style: italic; white-space: pre-wrap }

.stamp {
  width: fit-content;
  margin-bottom: 0.25rem;
  padding: 0.1rem 0.75rem;
  border: 4px double;
  border-radius: 6px;
  color: var(--warning);
  font-size: 1.1rem;
  letter-spacing: 0.14em;
  text-transform: uppercase;
  rotate: -3deg;
}

.stamp.passed { color: var(--success) }

@media screen and (prefers-reduced-motion: no-preference) {
  .stamp { animation: stamp 0.25s ease-in }
}

@keyframes stamp { from { scale: 1.8; opacity: 0.2 } }
