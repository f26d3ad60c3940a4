.headline { align-items: end; gap: 1rem 3rem }

.headline hgroup { flex: 1 1 32rem }

.progress { flex: 0 1 20rem; display: grid; gap: 0.5rem }
.progress ul { display: flex; gap: 1.1rem; margin: 0; padding: 0; list-style: none; font-size: 0.85rem }
.progress li { color: var(--muted-foreground); white-space: nowrap }
.progress b { color: var(--foreground) }

.progress li::before {
  content: "";
  display: inline-block;
  width: 0.55rem;
  height: 0.55rem;
  margin-inline-end: 0.4rem;
  border-radius: 50%;
  background: var(--mark);
}

.bar { display: flex; height: 0.6rem; border-radius: 1rem; overflow: hidden }
.bar span { background: var(--mark); transition: flex-grow 0.5s }

.workbench { display: grid; gap: 2rem; grid-template-columns: minmax(0, 1fr); align-items: start }

@media (min-width: 1100px) {
  .workbench { grid-template-columns: 23rem minmax(0, 1fr) }
}
