.cow-name { font-weight: 700; color: inherit; text-decoration: none; white-space: nowrap }
.cow-name:hover { text-decoration: underline }

.cow-card {
  position: fixed;
  inset: auto max(1rem, 50vw - 805px) 1rem auto;
  z-index: 10;
  width: min(25rem, 100vw - 2rem);
  /* This leaves room for the title and the controls, however they wrap, and for the gaps round them
     and under the card. The first line is for a browser that can't measure them. */
  max-height: calc(100dvh - 16rem);
  max-height: calc(100dvh - anchor-size(--title height) - anchor-size(--controls height) - 2.5rem);
  overflow-y: auto;
  border: 2px solid var(--primary);
  box-shadow: 0 10px 40px rgb(0 0 0 / 0.3);
  outline: none;
}

header, footer { display: flex; align-items: center; gap: 0.7rem }
hgroup, select { flex: 1; min-width: 0 }
hgroup p { margin: 0; color: var(--muted-foreground) }
svg { width: 5rem; border-radius: 8px; background: #e5cf98 }
dl { display: grid; grid-template-columns: auto auto; align-items: baseline; gap: 0.1rem 1rem; margin: 0.7rem 0 }
dt { color: var(--muted-foreground) }
dd { margin: 0; text-align: right; font-variant-numeric: tabular-nums }
.remarks { margin-bottom: 0.7rem }
.decision { margin: 0; font-size: 0.9rem }

/* Where there's room, the card is a low strip under the map, as wide as the map's column. */
@media (min-width: 1250px) {
  .cow-card {
    inset: auto calc(max(0px, 50% - 820px) + 26.75rem) 0.4rem calc(max(0px, 50% - 820px) + 1rem);
    display: grid;
    grid-template-columns: 18.5rem 19.5rem minmax(0, 1fr);
    gap: 0.5rem 1rem;
    width: auto;
    padding: 0.5rem 2.4rem 0.5rem 1rem;
    box-shadow: 0 2px 10px rgb(0 0 0 / 0.3);
  }

  header button { position: absolute; inset: 0.1rem 0.1rem auto auto }
  footer > * { font-size: 0.87rem }
  dl { grid-area: 1 / 2 / 3; align-content: center; margin: 0; row-gap: 0; font-size: 0.87rem }
  .remarks { grid-area: 1 / 3 / 3; align-self: center; margin: 0 }
  .remarks :global(.alert) { margin: 0.3rem 0 0; padding: 0.3rem 0.6rem; font-size: 0.87rem }
  .decision { font-size: 0.87rem }
}
