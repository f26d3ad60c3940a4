.review { width: fit-content; min-width: min(46rem, 100vw - 2rem); max-width: min(78rem, 100vw - 2rem) }
.review h2 { font-size: 1.3rem; outline: none }
.review footer { align-items: center }
.review .eyebrow { font-size: 0.7rem }

.blame { display: flex; flex-flow: row wrap; gap: 0.5rem }

.blame label {
  flex: 1 1 16rem;
  padding: 0.6rem 0.8rem;
  border: 1px solid var(--border);
  border-radius: var(--radius);
  cursor: pointer;
}

.blame label:has(:checked) { border-color: var(--ring); background: var(--selected) }
