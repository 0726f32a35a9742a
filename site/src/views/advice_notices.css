.cut-short, .saving, .tradeoff { margin: 0 0 1rem; padding: 0.5rem 0.75rem }
.cut-short, .saving { border: 1px solid; border-radius: 0.4rem; background: var(--card) }
.cut-short { display: flex; align-items: center; gap: 0.75rem; border-color: var(--caution) }
.cut-short :global(svg) { flex: none; color: var(--caution) }
.saving { border-color: var(--good) }

@media print {
  .cut-short, .saving, .tradeoff { display: none }
}
