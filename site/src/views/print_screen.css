.print-screen :global(.paper) { background: white; color: var(--foreground) }
.print-screen :global(.paper h3) { margin: 0; font: 700 1.9rem/1.1 var(--font-heading) }
.unplaced p { margin-block: 0.5rem }
.mark-all { border: 1px solid var(--border); background: var(--card) }
.cut-short, .saving, .tradeoff { margin: 0 0 1rem; padding: 0.5rem 0.75rem }
.cut-short, .saving { border: 1px solid; border-radius: 0.4rem; background: var(--card) }
.cut-short { display: flex; align-items: center; gap: 0.75rem; border-color: var(--caution) }
.cut-short :global(svg) { flex: none; color: var(--caution) }
.saving { border-color: var(--good) }

@media screen {
  .print-screen {
    display: grid;
    grid-template-columns: minmax(0, 1fr);
    gap: 1.5rem 2.5rem;
    align-items: start;
  }

  .print-screen :global(.paper) {
    margin-bottom: 1.5rem;
    padding: clamp(0.85rem, 4vw, 3rem);
    box-shadow: 0 1px 2px #0002, 0 0.5rem 1.5rem #0001;
  }
}

@media screen and (width >= 56rem) {
  .print-screen { grid-template-columns: 18rem minmax(0, 52rem); justify-content: center }

  /* In a short window the controls scroll by themselves. The padding leaves room for focus rings. */
  aside {
    position: sticky;
    top: 0.5rem;
    max-height: calc(100dvh - 1rem);
    margin: -0.5rem;
    padding: 0.5rem;
    overflow-y: auto;
  }

  aside > :global(*) { flex: none }
}

@media print {
  aside, .cut-short, .saving, .tradeoff { display: none }
  .print-screen :global(.paper + .paper) { break-before: page }
}
