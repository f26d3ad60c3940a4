.statements { display: grid; gap: 0.75rem; grid-template-columns: minmax(0, 1fr) }

.statements > header {
  display: grid;
  grid-template-columns: 1fr minmax(8rem, 15rem);
  gap: 0.5rem 1rem;
  align-items: center;
  min-height: 2.6rem;
}

.statements > header p { margin: 0; font-size: 0.82rem }

.difference {
  display: inline-block;
  padding: 0.1rem 0.4rem;
  border-radius: 5px;
  color: var(--ink);
  background: var(--tint);
  font-size: 0.85rem;
  font-weight: 500;
  font-variant-numeric: tabular-nums;
  transition: opacity 0.15s, background-color 0.15s, color 0.15s;
}

.difference.is-matches.would-be-unchanged { background: none; opacity: 0.6 }
.spotlit .difference.would-be-unchanged { opacity: 0.3 }
.spotlit .difference:not(.would-be-unchanged) { box-shadow: 0 0 0 1.5px var(--mark) }

/* The grid stays in sight while the causes beside it scroll by. */
@media (min-width: 1100px) {
  .statements { position: sticky; top: 4rem }
  .statements :global(.sheet) { max-height: calc(100dvh - 8.5rem) }
}
