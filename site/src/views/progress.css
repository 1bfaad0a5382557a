section { --tram-height: 7rem; --gap: 0.6rem }
.questions { color: var(--questioned); font-weight: 600 }
button, progress { width: 100% }
