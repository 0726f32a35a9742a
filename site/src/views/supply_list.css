.supplies {
  --row-background: var(--card);
  margin-inline: 0;
  padding-inline: 1rem;
  border: 1px solid var(--border);
  border-radius: 0.6rem;
  background: var(--card);
}

@media screen {
  .supplies { max-height: max(24rem, 100dvh - 13rem) }
}

.on-order { display: block; color: var(--good); font-weight: 600 }
.quantity { display: inline-flex; align-items: center; gap: 0.5rem }
.quantity input { width: 5rem; text-align: end }

.price {
  display: inline-grid;
  justify-items: end;
  min-width: 6.75rem;
  margin-inline-end: -0.5rem;
  padding: 0.15rem 0.5rem;
  border-radius: 0.35rem;
  line-height: 1.25;
}

.price small { color: var(--muted-foreground); font-size: 0.72rem }
.line-cost { display: inline-flex; align-items: center; gap: 0.25rem }
.chosen { background: color-mix(in srgb, var(--tint) 14%, transparent) }
.chosen .line-cost { font-weight: 650 }

@media (width < 40rem) {
  .price { justify-items: start }
}
