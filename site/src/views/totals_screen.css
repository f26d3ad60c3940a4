.box { white-space: normal }
.box small { color: var(--muted-foreground) }
.note { margin-top: 1rem; font-size: 0.82rem }

/* The margin keeps its digits in line with those of a zero. */
.off {
  margin-inline-end: -0.4rem;
  padding: 0.1rem 0.4rem;
  border-radius: 5px;
  color: var(--warning);
  background: var(--warning-soft);
  font-weight: 700;
}

/* Each box is a card here, with its figures in a column that can be added up by eye. */
@media screen and (max-width: 768px) {
  .totals { max-width: 28rem; padding-inline: 0.9rem }
  .totals :global(td) { padding-block: 0.1rem }
  .totals :global(td:first-child) { padding-inline-start: 0 }
  .totals :global(td:not(:first-child)) { padding-inline-end: 0.4rem; text-align: end }
  .totals :global(td::before) { text-align: start }
  .box b::before { content: "Box " }
}

@media screen and (min-width: 769px) and (max-width: 999px) {
  .totals :global(:is(th, td)) { padding-inline: 0.4rem; font-size: 0.82rem }
}

/* All eight columns have to fit across an upright sheet. */
@media print {
  .no-print { display: none }
  .totals :global(:is(th, td, small)) { font-size: 8pt }
  .totals :global(:is(th, td):nth-child(n)) { padding-inline: 0.25rem }
  .off { margin: 0; padding: 0 }
}
