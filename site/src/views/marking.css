.mark-all { border: 1px solid var(--border); background: var(--card) }
