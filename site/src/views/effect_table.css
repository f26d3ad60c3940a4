.effect { display: grid; grid-template-columns: minmax(0, 1fr); gap: 0.75rem; margin-top: 1rem }
.effect :global(.sheet) { max-height: min(24rem, 42dvh) }

.outcome { color: var(--ink); font-size: 0.85rem; font-weight: 600 }
.outcome.would-be-unchanged { color: var(--muted-foreground); font-weight: 400 }

.move { display: inline-flex; gap: 0.3rem; align-items: center; color: var(--muted-foreground) }
