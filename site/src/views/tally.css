.tally { display: grid; grid-template-columns: auto 1fr; gap: 0.15rem 0.75rem; margin: 0; font-size: 0.82rem }
.tally > div { display: contents }
.tally dt { color: var(--ink); font-weight: 600; white-space: nowrap }
.tally dd { margin: 0; color: var(--muted-foreground) }
.tally .nobody dt { color: var(--muted-foreground); font-weight: 400 }
