.console { max-width: 1640px; margin: 0 auto; padding: 0 1rem 2rem }
main, .column { display: grid; grid-template-columns: minmax(0, 1fr); gap: 0.75rem; align-content: start }
[aria-label="Goals"] { container-type: inline-size }
.map { border-radius: 14px; overflow: hidden; background: var(--card) }

/* In their usual corner, the zoom buttons would hide the farmer. */
.map :global(div:has(> button)) { inset: auto auto 0.3rem 0.4rem }

@media (min-width: 1000px) {
  main { grid-template: auto 1fr / minmax(0, 1fr) 25rem; align-items: start }
  .errands { grid-area: 1 / 2 / 3 }
}
