.pin, .move { color: var(--muted-foreground) }
.pin[aria-pressed="true"] { background: var(--primary); color: var(--primary-foreground) }
.outcome { margin-inline-start: auto; padding-inline-start: 1rem }
