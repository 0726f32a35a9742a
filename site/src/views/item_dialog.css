.basics, .offer { display: grid; gap: 0.25rem 0.75rem; align-items: end }
.basics { grid-template-columns: 2.6fr 1fr 1fr }
.offer { grid-template-columns: 1.5fr 1fr 1fr 1fr }
.offer strong { padding-bottom: 0.4rem; overflow-wrap: anywhere }
.offer label { color: var(--muted-foreground); font-weight: 400 }
label, input { min-width: 0; width: 100% }

/* A mistyped field's message goes under its row. */
:is(.basics, .offer) > :global(.field-error) { order: 1; grid-column: 1 / -1; text-align: end }

@media (width < 40rem) {
  .basics { grid-template-columns: 1fr 1fr }
  .offer { grid-template-columns: 1fr 1fr 1fr }
  .basics > :first-child, .offer strong { grid-column: 1 / -1; padding: 0 }
}
