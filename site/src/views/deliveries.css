.count { display: grid; grid-template-columns: minmax(0, 1fr) 5rem; align-items: center; gap: 1rem }
.count > * { grid-column: auto }
.count span { display: grid; overflow-wrap: anywhere }
.count small { color: var(--muted-foreground); font-weight: 400 }
.count input { width: 100%; text-align: end }
