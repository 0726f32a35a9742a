.effect {
  position: fixed;
  z-index: 20;
  inset: auto 0.75rem 1rem;
  display: flex;
  flex-wrap: wrap;
  gap: 0.5rem 2rem;
  width: fit-content;
  margin-inline: auto;
  padding: 0.75rem 1.25rem;
  border: 1px solid #57524c;
  border-radius: 0.75rem;
  background: #2b2825;
  box-shadow: 0 0.5rem 2rem #0005;
  color: var(--foreground);
}

.effect:not(.made) { pointer-events: none }
p { display: grid; align-content: start; margin: 0 }
small:not(.bad) { color: var(--muted-foreground) }
strong { font-size: 1.05rem }

@media print {
  .effect { display: none }
}
