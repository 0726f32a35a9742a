.print-screen :global(.paper) { background: white; color: var(--foreground) }
.print-screen :global(.paper h3) { margin: 0; font: 700 1.9rem/1.1 var(--font-heading) }

@media screen {
  .print-screen {
    display: grid;
    grid-template-columns: minmax(0, 1fr);
    gap: 1.5rem 2.5rem;
    align-items: start;
  }

  .print-screen :global(.paper) {
    margin-bottom: 1.5rem;
    padding: clamp(0.85rem, 4vw, 3rem);
    box-shadow: 0 1px 2px #0002, 0 0.5rem 1.5rem #0001;
  }
}

@media screen and (width >= 56rem) {
  .print-screen { grid-template-columns: 18rem minmax(0, 52rem); justify-content: center }

  /* In a short window the controls scroll by themselves. The padding leaves room for focus rings. */
  aside {
    position: sticky;
    top: 0.5rem;
    max-height: calc(100dvh - 1rem);
    margin: -0.5rem;
    padding: 0.5rem;
    overflow-y: auto;
  }

  aside > :global(*) { flex: none }
}

@media print {
  aside { display: none }
  .print-screen :global(.paper + .paper) { break-before: page }
}
