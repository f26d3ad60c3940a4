.effect { display: grid; grid-template-columns: minmax(0, 1fr); gap: 0.75rem; margin-top: 1rem }
.effect :global(.sheet) { max-height: min(24rem, 46dvh) }

.outcome { color: var(--ink); font-size: 0.85rem; font-weight: 600 }
.outcome.would-be-unchanged { color: var(--muted-foreground); font-weight: 400 }

/* With many boxes, what a difference becomes goes under it. */
.move, .after { display: inline-flex; gap: 0.1rem 0.3rem; align-items: center }
.move { flex-wrap: wrap; justify-content: end; color: var(--muted-foreground) }
