.advice {
  display: grid;
  align-content: center;
  margin: 0;
  padding: 0.25rem 1rem;
  border: 1px solid var(--border);
  border-radius: 0.6rem;
  background: var(--card);
  outline: none;
}

li { display: flex; align-items: center; gap: 0.75rem; margin: 0; padding-block: 0.4rem }
li + li:not(.tradeoff) { border-top: 1px solid var(--border) }
p { flex: 1; margin: 0; color: var(--foreground) }
button { flex: none }

.verdict, .suggestion { color: var(--good) }
.short, .repair { color: var(--bad) }
.cut-short { color: var(--caution) }
.pins { color: var(--muted-foreground) }
.verdict :global(svg) { width: 2rem; height: 2rem }

.tradeoff { margin: 0.25rem -0.5rem; padding-inline: 0.5rem; color: var(--caution) }
.advice .tradeoff + li { border-top: 0 }

@media print {
  .advice { display: none }
}
