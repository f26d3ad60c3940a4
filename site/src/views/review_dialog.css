.review { width: fit-content; min-width: min(46rem, 100vw - 2rem); max-width: min(64rem, 100vw - 2rem) }
.review h2 { font-size: 1.3rem; outline: none }

/* The buttons stay in reach when the review is taller than the window. */
.review footer {
  position: sticky;
  bottom: -1.5rem;
  z-index: 3;
  align-items: center;
  margin-bottom: -1.5rem;
  padding-block: 0.75rem 1.25rem;
  background: var(--popover);
}

.review .eyebrow { font-size: 0.7rem }

.blame { display: flex; flex-flow: row wrap; gap: 0.5rem }

.blame label {
  flex: 1 1 16rem;
  padding: 0.6rem 0.8rem;
  border: 1px solid var(--border);
  border-radius: var(--radius);
  cursor: pointer;
}

.blame label:has(:checked) { border-color: var(--ring); background: var(--selected) }
