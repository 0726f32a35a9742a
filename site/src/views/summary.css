h2 { margin: 0; color: var(--muted-foreground); font: 500 0.875rem var(--font-sans) }
p { margin: 0 }
.grand-total { font: 700 2.75rem/1.15 var(--font-heading); letter-spacing: -0.02em }
