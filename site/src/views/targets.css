.wheel-chip { width: 1.9rem; height: 1.9rem; border-width: 3px; font-size: 0.68rem }
.target { font-size: 1.05rem }
.target[data-mark="sound"] { color: var(--muted-foreground); font-weight: 400 }
.target[data-mark="replace"] { color: var(--destructive) }
.why { white-space: normal }
.window { white-space: nowrap }
