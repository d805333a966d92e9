section { outline: none }

.totals {
  display: grid;
  grid-template-columns: repeat(3, 1fr);
  gap: 0.5rem;
  margin: 0;
}

@media (min-width: 680px) {
  .totals { grid-template-columns: 7.5rem repeat(5, auto) }
}

dt { font-size: 0.85rem; color: var(--muted-foreground) }
dd { margin: 0; font-size: 1.4rem; font-weight: 700; line-height: 1.2; font-variant-numeric: tabular-nums }
