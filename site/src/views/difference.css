.difference {
  display: inline-block;
  padding: 0.1rem 0.4rem;
  border-radius: 5px;
  color: var(--ink);
  background: var(--tint);
  font-size: 0.85rem;
  font-weight: 500;
  font-variant-numeric: tabular-nums;
  transition: opacity 0.15s, background-color 0.15s, color 0.15s;
}

.difference.is-matches.would-be-unchanged { background: none; opacity: 0.6 }
:global(.spotlit) .difference.would-be-unchanged { opacity: 0.3 }
:global(.spotlit) .difference:not(.would-be-unchanged) { box-shadow: 0 0 0 1.5px var(--mark) }

