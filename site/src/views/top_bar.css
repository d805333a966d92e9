header, .controls { display: flex; flex-wrap: wrap; align-items: center; gap: 0.5rem 0.6rem }

header {
  justify-content: space-between;
  padding: 0.7rem 0;
  background: var(--paper);
}

/* A cow's card measures these, to stay below them. */
hgroup { anchor-name: --title }
.controls { anchor-name: --controls }

h1 { font-size: 1.7rem; line-height: 1.1; color: var(--primary-text) }
hgroup p { margin: 0; font-size: 0.85rem; color: var(--muted-foreground) }
.clock { font-size: 2rem; font-weight: 700; font-variant-numeric: tabular-nums; margin-right: 0.4rem }
.play { min-width: 6.2rem }

@media (min-width: 1000px) {
  header { position: sticky; top: 0; z-index: 5 }
}

/* On a small screen, the title scrolls away and only the controls stay. */
@media (max-width: 999px) {
  header { display: contents }
  hgroup { padding-top: 0.7rem }
  .controls { position: sticky; top: 0; z-index: 5; padding: 0.4rem 0; background: var(--paper) }
  .clock { flex: 1 }
}

@media (max-width: 600px) {
  .controls { justify-content: space-between; row-gap: 0.2rem }
  .clock { flex-basis: 60%; font-size: 1.6rem }
}
