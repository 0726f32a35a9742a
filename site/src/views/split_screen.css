.overview { display: grid; gap: 0.75rem 2rem }

@media (width >= 56rem) {
  .overview { grid-template-columns: minmax(22rem, 1fr) 2fr }
}
