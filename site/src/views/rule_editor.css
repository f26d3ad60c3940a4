.editor { display: grid; gap: 1.5rem; grid-template-columns: minmax(0, 1fr); align-items: start }
.editor :global(th) { padding-block: 0.5rem; white-space: normal; vertical-align: bottom }
.editor :global(th *) { white-space: normal }
.editor :global(td:not(:first-child)) { padding-inline: 0.2rem }
.editor :global(th:not(:first-child)) { padding-inline: 0.7rem 0.2rem }

.setting {
  width: 100%;
  min-width: 6.1rem;
  padding-inline: 0.5rem;
  box-shadow: none;
  font-size: 0.85rem;
  font-variant-numeric: tabular-nums;
}

select.setting { border-color: transparent; background-image: none; font-weight: 600; cursor: pointer }
select.setting:hover { border-color: var(--input) }
select.feed-ignore { font-weight: 400; color: var(--muted-foreground); background-color: transparent }
.feed-add { color: var(--primary-text); background-color: var(--selected) }
.feed-subtract { color: light-dark(#6b3fa0, #c9a9f0); background-color: light-dark(#f1eafb, #30263f) }
.setting.edited { box-shadow: 0 0 0 2px var(--warning-mark) }

aside {
  display: grid;
  gap: 0.75rem;
  padding: 1rem;
  border: 1px solid var(--border);
  border-radius: var(--radius);
  background: var(--card);
}

aside > * { margin: 0 }
aside > :global(svg) { width: 1.6rem; height: 1.6rem; color: var(--primary-text) }
aside ul { padding-inline-start: 1.1rem }

/* A proposal's effect stays in sight, wherever in the table the edit is made. */
aside:has(.row) { position: sticky; bottom: 4.5rem; z-index: 3; max-height: 45dvh; overflow: auto; box-shadow: 0 4px 20px #0002 }

@media (min-width: 1100px) {
  .editor { grid-template-columns: minmax(0, 1fr) 17.5rem }
  aside:has(.row) { top: 4.5rem; bottom: auto; max-height: 80dvh }
}
