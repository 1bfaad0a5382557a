.choice { --mark: var(--primary-text) }
