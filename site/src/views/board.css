/* The margin lets the last lines scroll clear of the effect bar. */
.board { display: flex; flex-wrap: wrap; gap: 0.75rem; margin-bottom: 6rem }

section { display: flex; flex-direction: column; min-width: 0; border-radius: 0.6rem }
.order { flex: 3 1 14.5rem; border: 1px solid var(--border); background: var(--card) }

.unplaced {
  flex: 1 1 10rem;
  border: 1px dashed color-mix(in srgb, var(--muted-foreground) 50%, transparent);
}

.unplaced header { padding: 1rem 0.85rem 0.5rem }
.unplaced h2 { margin: 0; font-size: 1.1rem }
.unplaced p { margin: 0.25rem 0 0; font-size: 0.8rem }

.lines { flex: 1; align-content: start; gap: 0.3rem; min-height: 4rem; padding: 0.35rem }
.lines > :global(li) { gap: 0.1rem; padding-inline: 0.1rem 0.5rem }
.closed .lines { opacity: 0.4 }
