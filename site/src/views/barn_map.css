svg { display: block; width: 100%; user-select: none }
.wanted { fill: #ffd08a; stroke: var(--fetch); stroke-width: 3 }
.pin, .farmer { pointer-events: none }
.pin circle { fill: var(--fetch); stroke: white; stroke-width: 2.5 }
.pin.flagged circle { stroke: var(--flagged); stroke-width: 4 }
.pin text { fill: #2b1700; font-size: 16px; font-weight: 700; text-anchor: middle }
.cow { cursor: pointer }
.selected { fill: #cfe2ff; stroke: #1f4e9c; stroke-width: 3 }

.legend { display: flex; flex-wrap: wrap; gap: 0 1.2rem; margin: 0.3rem 1rem; font-size: 0.85rem; color: var(--muted-foreground) }
.to-fetch { --job: var(--fetch) }
