.back { display: inline-flex; gap: 0.3rem; align-items: center; width: fit-content; text-decoration: none }
.back + :global(*) { margin-top: 0.5rem }
.verdict { color: var(--ink) }

/* The tabs are ruled like the boxes of a printed statement. */
.form {
  display: grid;
  grid-template-columns: repeat(auto-fit, minmax(9.5rem, 1fr));
  gap: 0;
  padding: 1px 0 0 1px;
  border: 0;
  box-shadow: none;
  overflow: visible;
}

.form > :global([role="tab"]) {
  display: block;
  height: auto;
  margin: -1px 0 0 -1px;
  padding: 0.55rem 0.7rem;
  border: 1px solid var(--input);
  border-radius: 0;
  color: var(--foreground);
  background: var(--card);
  text-align: start;
}

.form > :global([aria-selected="true"]) { background: var(--selected); box-shadow: inset 0 -4px var(--primary-text) }
.form > :global([role="tab"])::after { display: none }

.tile { display: grid; gap: 0.2rem; justify-items: end; font-weight: 400 }
.tile small { justify-self: stretch; overflow: hidden; text-overflow: ellipsis; color: var(--muted-foreground) }
.tile small b { color: var(--foreground) }
.drafted { font: 1.15rem var(--font-mono, ui-monospace, monospace) }

.opened { display: grid; gap: 2rem; grid-template-columns: minmax(0, 1fr); align-items: start }
.opened > * { min-width: 0 }

@media (min-width: 1000px) {
  .opened { grid-template-columns: 25rem minmax(0, 1fr) }
}
