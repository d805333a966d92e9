.totals {
  display: grid;
  grid-template-columns: repeat(auto-fit, minmax(6.4rem, 1fr));
  gap: 0.5rem;
  margin: 0;
}

dt { font-size: 0.85rem; color: var(--muted-foreground) }
dd { margin: 0; font-size: 1.4rem; font-weight: 700; line-height: 1.2; font-variant-numeric: tabular-nums }
