.line {
  display: grid;
  flex: 1;
  grid-template-columns: 1fr auto;
  gap: 0 0.4rem;
  min-width: 0;
  font-size: 0.85rem;
}

.name { font-weight: 550; overflow-wrap: anywhere }
.name:not(:has(+ .cost)) { grid-column: 1 / -1 }
.cost { font-variant-numeric: tabular-nums; text-align: end }
.detail { grid-column: 1; align-self: center; color: var(--muted-foreground); font-size: 0.75rem }

.spare { white-space: nowrap }
.controls { display: flex; grid-area: 2 / 2; justify-content: end }
.controls :global(.icon) { width: 1.5rem; min-width: 0; height: 1.5rem; min-height: 0; padding: 0 }

.note {
  grid-column: 1 / -1;
  margin: 0.25rem 0 0.15rem;
  padding: 0.35rem 0.5rem;
  border-radius: 0.3rem;
  background: var(--muted);
  font-size: 0.74rem;
  line-height: 1.35;
}

.note.saves { background: light-dark(#fdf3c4, #3a3315) }

/* Thirty idle pins would hide the few that are in use. */
@media (hover: hover) {
  .line:not(:hover, :focus-within) :global(.pin[aria-pressed="false"]) { opacity: 0 }
}
