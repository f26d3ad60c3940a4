.ledger { display: grid; gap: 2rem; grid-template-columns: minmax(0, 1fr); align-items: start }

.entries { margin: 0; padding: 0; list-style: none; outline: none }

.entries li {
  display: grid;
  grid-template-columns: auto 1fr auto;
  gap: 0.6rem;
  align-items: start;
  margin: 0;
  padding: 0.7rem 0;
  border-bottom: 1px solid var(--border);
}

.entries h2 { margin: 0; font-size: 0.95rem; line-height: 1.35; text-wrap: wrap }
.entries small { color: var(--muted-foreground) }

.reason {
  display: inline-grid;
  place-items: center;
  min-width: 1.4rem;
  height: 1.4rem;
  margin-inline-end: 0.25rem;
  border-radius: 1rem;
  color: var(--primary-text);
  background: var(--selected);
  font-size: 0.78rem;
  font-weight: 700;
}

@media screen {
  .figures { max-height: calc(100dvh - 12rem) }
}

@media (min-width: 641px) {
  .figures :global(:is(th, td):last-child) { padding-inline-start: 1.25rem }
}

/* The entries only go beside the figures where there's room for every column, and scroll bars. */
@media screen and (min-width: 1270px) {
  .ledger { grid-template-columns: 23rem minmax(0, 1fr) }
}

@media print {
  .no-print { display: none }
}
