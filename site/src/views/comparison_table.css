.comparison { display: grid; grid-template-columns: minmax(0, 1fr); gap: 1rem }

.counts { display: flex; flex-wrap: wrap; gap: 0.75rem 2rem }
.counts p { margin: 0 0 0.35rem }
.counts dl { display: flex; flex-wrap: wrap; gap: 0.5rem; margin: 0 }
.counts dt { color: inherit; font-size: 0.82rem; font-weight: 500 }
.counts dd { margin: 0; font-size: 1.5rem; font-weight: 600; line-height: 1.2 }

.counts dl > div {
  width: 8.5rem;
  padding: 0.5rem 0.75rem;
  border: 1px solid transparent;
  border-radius: var(--radius);
  color: var(--success);
  background: var(--success-soft);
}

.counts dl > .goes-back { color: var(--destructive); background: var(--destructive-soft) }
.counts dl > .nobody { border-color: var(--border); color: var(--muted-foreground); background: none }

@media screen {
  .comparison :global(.sheet) { max-height: var(--comparison-height, none) }
}
