.row { --gap: 0.5rem }

/* It has a border, so that it stands out when it's printed in black. */
.caution { padding: 0.1rem 0.6rem; border: 2px solid; border-radius: 6px; color: var(--destructive) }
