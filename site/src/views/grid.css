.statements { display: grid; gap: 0.75rem; grid-template-columns: minmax(0, 1fr) }

.statements > header {
  display: grid;
  grid-template-columns: 1fr minmax(8rem, 15rem);
  gap: 0.5rem 1rem;
  align-items: center;
  min-height: 2.6rem;
}

.statements > header p { margin: 0; font-size: 0.82rem }

.statements a { color: inherit; text-decoration: none }
.statements a:hover > :global(.difference) { box-shadow: 0 0 0 1.5px var(--mark) }
.statements .who:hover { text-decoration: underline }

.who::before {
  content: "";
  display: inline-block;
  width: 0.5rem;
  height: 0.5rem;
  margin-inline-end: 0.5rem;
  border-radius: 50%;
  background: var(--mark);
}

/* The grid stays in sight while the causes beside it scroll by. */
@media (min-width: 1100px) {
  .statements { position: sticky; top: 4rem }
  .statements :global(.sheet) { max-height: calc(100dvh - 8.5rem) }
}
