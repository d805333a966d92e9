ul { list-style: none; margin: 0.4rem 0 0; padding: 0; font-size: 0.9rem; outline: none }
li { margin: 0.2rem 0 }
time { margin-right: 0.3rem; color: var(--muted-foreground); font-variant-numeric: tabular-nums }

.caption { pointer-events: none }
.caption path { fill: #26232a; opacity: 0.88 }
.caption text { fill: white; font-size: 15px; text-anchor: middle }
