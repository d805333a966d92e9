.gate-panel { display: flex; flex-wrap: wrap; gap: 1rem 1.5rem }
fieldset { flex: 1 1 15rem; display: grid; gap: 0.8rem; align-content: start; margin: 0; padding: 0; border: 0 }
label span { display: flex; justify-content: space-between }
output { font-weight: 700 }
figure { flex: 3 1 26rem; margin: 0 }
figcaption { display: flex; flex-wrap: wrap; justify-content: center; gap: 0 1rem; font-size: 0.85rem }
svg { display: block; width: 100% }
svg:not(:focus-visible) { outline: none }
text { fill: var(--muted-foreground); font-size: 12px }
.rule { stroke: var(--border) }
.open-region { fill: color-mix(in srgb, var(--admitted) 14%, transparent) }

.dot, .swatch { --job: #9aa3ab }
.admitted { --job: var(--admitted) }
.unfinished { --job: var(--fetch) }
.dot { fill: var(--job); stroke: var(--card); cursor: pointer }
.dot.selected { stroke: var(--foreground); stroke-width: 3 }

@media (max-width: 600px) {
  text { font-size: 16px }
}
