.box small { color: var(--muted-foreground) }
.note { font-size: 0.82rem }

.off {
  padding: 0.1rem 0.4rem;
  margin-inline-end: -0.4rem;
  border-radius: 5px;
  color: var(--warning);
  background: var(--warning-soft);
  font-weight: 700;
}

@media print {
  .no-print { display: none }
}
