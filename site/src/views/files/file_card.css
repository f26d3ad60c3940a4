.file-card {
  display: grid;
  grid-template-rows: auto 1fr auto auto;
  gap: 0.6rem;
  align-self: stretch;
  padding: 1.1rem;
  border: 1.5px dashed var(--input);
  border-radius: var(--radius);
  background: var(--card);
}

.file-card.dropping { border-color: var(--ring); background: var(--selected) }
.file-card > * { margin: 0; overflow-wrap: anywhere }
