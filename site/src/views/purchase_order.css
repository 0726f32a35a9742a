.buttons { margin-bottom: 1rem; text-align: end }
.buttons:empty { display: none }

@media print {
  .buttons { display: none }
}

header {
  display: flex;
  align-items: end;
  justify-content: space-between;
  gap: 1rem;
  padding-bottom: 0.75rem;
  border-bottom: 3px solid var(--tint);
}

header p { text-align: end; overflow-wrap: anywhere }
p { margin: 0 }

.not-ready {
  margin-top: 1rem;
  padding: 0.5rem 0.75rem;
  border: 2px solid;
  color: var(--bad);
  font-weight: 700;
}

.parties { display: grid; grid-template-columns: 1fr 1fr; gap: 1.5rem; margin-block: 1.25rem }
.party { display: grid; align-content: start; overflow-wrap: anywhere; white-space: pre-line }
.party small, .code, footer { color: var(--muted-foreground) }

table { width: 100% }
tr, dl, footer { break-inside: avoid }
th, td { height: auto; padding: 0.4rem 0 0.4rem 0.75rem; text-align: end; vertical-align: baseline }

th:first-child, td:first-child {
  width: 55%;
  padding-inline: 0;
  text-align: start;
  overflow-wrap: anywhere;
}

td, dd { font-variant-numeric: tabular-nums }
.code { display: inline-block; margin-inline-start: 0.25rem }

.note {
  margin-top: 0.25rem;
  padding-inline-start: 0.5rem;
  border-inline-start: 3px solid #e3b723;
  font-size: 0.78rem;
}

dl {
  display: grid;
  align-items: baseline;
  grid-template-columns: auto 1fr;
  gap: 0.25rem 0;
  max-width: 15rem;
  margin: 1rem 0 0 auto;
}

dd { margin: 0; text-align: end }

dt:last-of-type, dd:last-of-type {
  padding-top: 0.35rem;
  border-top: 1px solid;
  color: var(--foreground);
  font-size: 1.1rem;
  font-weight: 700;
}

footer {
  display: grid;
  grid-template-columns: 2fr 1fr;
  gap: 2rem;
  margin-top: 3.5rem;
  font-size: 0.8rem;
}

footer span { padding-top: 0.25rem; border-top: 1px solid }
