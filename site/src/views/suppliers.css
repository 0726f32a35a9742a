.suppliers {
  display: grid;
  grid-template-columns: repeat(auto-fill, minmax(18rem, 1fr));
  gap: 0.75rem;
}

.supplier {
  display: flex;
  flex-direction: column;
  padding: 0.85rem 1rem 1rem;
  border: 1px solid var(--border);
  border-top: 4px solid var(--tint);
  border-radius: 0.6rem;
  background: var(--card);
  overflow-wrap: anywhere;
}

.supplier header { display: flex; align-items: center }
.supplier h3 { flex: 1; margin: 0; font-size: 1.1rem }
.supplier p { flex: 1; margin: 0.25rem 0 1rem; white-space: pre-line }

dl {
  display: grid;
  align-items: baseline;
  grid-template-columns: auto 1fr;
  gap: 0.35rem 1rem;
  margin: 0;
}

dd { margin: 0; font-weight: 550; text-align: end }
