text { fill: #33404d; font-size: 15px; text-anchor: middle }
.amount { font-size: 18px; font-weight: 700 }
.numeral { fill: white; font-size: 17px; font-weight: 700 }

.bar { stroke: #e8b100; stroke-width: 5; stroke-linecap: round; transform-origin: 930px 444px; transition: rotate 0.2s }
.open .bar { rotate: 85deg }
.lamp { fill: #8d9399; stroke: #33404d; stroke-width: 2 }
.open .lamp { fill: #40d060 }
.shut .lamp { fill: #f03e3e }

.pipe, .running { fill: none; stroke-linejoin: round }
.pipe { stroke: #7f8d9a; stroke-width: 8 }
.pipe.waste { stroke: #96566c }
.running { stroke: white; stroke-width: 4; stroke-dasharray: 12 5 }
.running.discarded { stroke: #ffc2d8 }

.stall { fill: color-mix(in srgb, var(--job) 30%, white); stroke: var(--job); stroke-width: 3 }
.cabinet { fill: var(--job); stroke: var(--job); stroke-width: 3 }
.bubbles { stroke: white; stroke-width: 9; stroke-linecap: round; stroke-dasharray: 0.1 14 }
.cross { stroke: var(--job); stroke-width: 5; stroke-linecap: round }
.tank { fill: #b7c3ce; stroke: #7f8d9a; stroke-width: 3 }
.jar { fill: #27405f }
.milk { fill: #fffef7 }
.drain { fill: #4a545e }
.grate { stroke: #b7c3ce; stroke-width: 14; stroke-dasharray: 3 4 }

@media (prefers-reduced-motion: no-preference) {
  .running, .bubbles { animation: flow 4s linear infinite }
}

@keyframes flow { to { stroke-dashoffset: -238 } }
