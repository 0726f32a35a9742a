header {
  padding: 0.75rem 0.85rem;
  border-top: 4px solid var(--tint);
  border-bottom: 1px solid var(--border);
  border-radius: 0.55rem 0.55rem 0 0;
  background: color-mix(in srgb, var(--tint) 6%, var(--card));
}

h2 { overflow: hidden; margin: 0; font-size: 1.1rem; text-overflow: ellipsis; white-space: nowrap }
p { display: flex; align-items: center; justify-content: space-between; gap: 0.25rem; margin: 0 }
.standing { height: 1.9rem }

.hint {
  overflow: hidden;
  font-size: 0.8rem;
  font-weight: 650;
  text-overflow: ellipsis;
  white-space: nowrap;
}

.to-free, .marks { color: var(--muted-foreground); font-size: 0.72rem }

.gauge {
  position: relative;
  height: 0.45rem;
  margin-block: 0.45rem 0.35rem;
  border-radius: 1rem;
  background: color-mix(in srgb, var(--tint) 18%, transparent);
}

.fill { height: 100%; border-radius: inherit; background: var(--tint) }

.mark {
  position: absolute;
  inset-block: -3px;
  width: 2px;
  margin-left: -1px;
  background: var(--foreground);
}

@media (width >= 40rem) and (height >= 45rem) {
  header { position: sticky; z-index: 2; top: 0 }
}

@media (prefers-reduced-motion: no-preference) {
  .fill, .mark { transition: width 0.2s, left 0.2s }
}

dl {
  display: grid;
  align-items: baseline;
  grid-template-columns: auto 1fr;
  gap: 0.05rem 0.5rem;
  margin: 0.5rem 0 0;
  font-size: 0.85rem;
}

dd { margin: 0; font-variant-numeric: tabular-nums; text-align: end; white-space: nowrap }
dt:last-of-type, dd:last-of-type { color: var(--foreground); font-weight: 650 }
