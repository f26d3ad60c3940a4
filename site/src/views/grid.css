.statements { display: grid; gap: 0.75rem; grid-template-columns: minmax(0, 1fr) }

.statements > header {
  display: grid;
  grid-template-columns: 1fr minmax(8rem, 15rem);
  gap: 0.5rem 1rem;
  align-items: center;
  min-height: 2.6rem;
}

.statements > header p { margin: 0; font-size: 0.82rem }

/* The grid stays in sight while the causes beside it scroll by. */
@media (min-width: 1100px) {
  .statements { position: sticky; top: 4rem }
  .statements :global(.sheet) { max-height: calc(100dvh - 8.5rem) }
}
