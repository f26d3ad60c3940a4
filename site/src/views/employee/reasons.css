.reasons { --gap: 0.6rem; margin-top: 1rem }
.reasons > p { margin: 0; color: var(--muted-foreground) }
