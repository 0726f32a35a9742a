.bar {
  display: flex;
  flex-wrap: wrap;
  align-items: center;
  gap: 0 2rem;
  min-height: 3.5rem;
  padding-inline: max(1.5rem, (100% - 93rem) / 2);
  border-bottom: 1px solid var(--border);
  background: var(--card);
}

h1 { display: flex; align-items: center; gap: 0.6rem; margin: 0; font-size: 1.15rem }
h1 img { width: 1.6rem }
.tools { display: flex; align-items: center; margin-inline-start: auto }

.screens { align-self: stretch; margin: 0; border: 0; box-shadow: none }
.running-total { margin: 0 0.75rem 0 0; font-variant-numeric: tabular-nums }

@media screen {
  main { max-width: 96rem; margin-inline: auto; padding: 1.25rem 1.5rem }
}

@media screen and (width < 60rem) {
  .bar { column-gap: 0; padding-top: 0.5rem }
  .screens { order: 1; width: 100% }
}

@media screen and (width < 40rem) {
  .bar, main { padding-inline: 0.75rem }
  h1 { font-size: 1rem }
  .running-total { display: none }
  .screens { flex-wrap: wrap; row-gap: 0 }
}

@media print {
  .bar { display: none }
}
