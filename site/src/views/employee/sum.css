.sum {
  display: block;
  margin: 0;
  padding: 0.6rem 1rem;
  border: 1px solid var(--border);
  border-radius: var(--radius);
  background: var(--card);
}

.sum > div { display: flex; gap: 1rem; justify-content: space-between; padding: 0.3rem 0 }
.sum dt { color: inherit; font: inherit }
.sum dd { margin: 0; font-variant-numeric: tabular-nums }
.sum .total { border-top: 1px solid var(--input); font-weight: 700 }
.sum .gap { color: var(--ink) }
