.causes { display: grid; gap: 0.75rem; align-content: start }
.causes > header { display: block; margin: 0 }
.causes > header p { margin: 0; font-size: 0.82rem }
.causes ul { display: grid; gap: 0.6rem; margin: 0; padding: 0; list-style: none; outline: none }

.cause {
  display: grid;
  grid-template-columns: 1fr auto;
  gap: 0.25rem;
  align-items: center;
  padding: 0.7rem 0.9rem 0.8rem;
  border: 1px solid var(--border);
  border-radius: var(--radius);
  background: var(--card);
  transition: border-color 0.15s, box-shadow 0.15s;
}

.cause:hover, .cause:focus-within { border-color: var(--ring); box-shadow: 0 2px 10px #0001 }
.cause.costly { border-style: dashed; border-color: var(--destructive) }
.cause > :global(*) { margin: 0 }
.cause h3, .cause > :global(.tally) { grid-column: 1 / -1 }
.cause h3 { font-size: 0.95rem; line-height: 1.3; text-wrap: wrap; overflow-wrap: anywhere }

.none-left {
  display: grid;
  gap: 0.6rem;
  justify-items: center;
  padding: 2.5rem 1.5rem;
  border: 1px solid var(--border);
  border-radius: var(--radius);
  background: var(--card);
  text-align: center;
}

.none-left > * { margin: 0 }
.none-left p { color: var(--muted-foreground) }
.none-left > :global(svg) { width: 2.5rem; height: 2.5rem; color: var(--primary-text) }
