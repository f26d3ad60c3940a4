.statements { display: grid; gap: 0.75rem; grid-template-columns: minmax(0, 1fr) }
.statements > header { display: flex; flex-wrap: wrap; gap: 0.5rem; align-items: center; justify-content: space-between }

.difference {
  display: inline-block;
  padding: 0.15rem 0.4rem;
  border-radius: 5px;
  color: var(--ink);
  background: var(--tint);
  font-size: 0.85rem;
  font-variant-numeric: tabular-nums;
  font-weight: 500;
}

.difference.is-matches { background: none; opacity: 0.55 }
