.statements { display: grid; gap: 0.75rem; grid-template-columns: minmax(0, 1fr) }

.statements > header { display: flex; flex-wrap: wrap; gap: 0.5rem; align-items: center; margin: 0 }
.statements > header > :first-child { flex: 1 1 26rem }
.statements > header > :global(:last-child) { flex: 0 1 13rem }
.statements > header h2, .statements > header p { margin: 0 }
.statements > header p { font-size: 0.82rem }

.statements :global(td) { height: 2.1rem; padding-block: 0.15rem }
.statements :global(th) { vertical-align: top; padding-block: 0.5rem }
.box { color: var(--foreground); text-align: end }
.box small { display: block; color: var(--muted-foreground); font-size: 0.7rem; line-height: 1.2; white-space: normal }

.statements a { color: inherit; text-decoration: none }
.statements a:hover > :global(.difference) { box-shadow: 0 0 0 1.5px var(--mark) }
.statements .who:hover { text-decoration: underline }

.who::before {
  content: "";
  display: inline-block;
  width: 0.5rem;
  height: 0.5rem;
  margin-inline-end: 0.5rem;
  border-radius: 50%;
  background: var(--mark);
}

/* The grid stays in sight while the causes beside it scroll by. */
@media (min-width: 1100px) {
  .statements { position: sticky; top: 4rem }
  .statements :global(.sheet) { max-height: calc(100dvh - 8.5rem) }
}
