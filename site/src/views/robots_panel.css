.robot { margin-bottom: 0.9rem }
header { display: flex; flex-wrap: wrap; align-items: center; gap: 0.3rem 0.7rem; margin-bottom: 0.4rem }
.doing { flex: 1; margin: 0; font-variant-numeric: tabular-nums }
.hint { margin: 0; font-size: 0.87rem }

/* This fits either label, so that both halves of a double click land on the button. */
.clean { min-width: 7.5rem }

/* The buttons stay put when a warning takes the robot's line onto a second row. */
header button { align-self: start }

.timeline { position: relative; display: flex }
svg { position: absolute; width: 100%; height: 2rem; pointer-events: none }
rect { fill: var(--job); stroke: var(--card); vector-effect: non-scaling-stroke }
.slot { flex: 1; min-width: 0; background: linear-gradient(var(--muted) 2rem, transparent 0) }
.slot small { display: block; font-size: 0.72rem; color: var(--muted-foreground); white-space: nowrap }

.slot button {
  display: block;
  width: 100%;
  height: 2rem;
  min-height: 0;
  padding: 0;
  border-left: 1px solid var(--card);
  border-radius: 0;
  color: var(--muted-foreground);
  text-align: center;
}

.slot button:hover { background: color-mix(in srgb, var(--cleaning) 30%, transparent) }
.slot button[aria-pressed=true] { background: var(--cleaning); color: white }
.slot button:disabled { opacity: 0 }

.time-spent { display: flex; flex-wrap: wrap; gap: 0 1rem; margin: 0; padding: 0; list-style: none; font-size: 0.85rem }
.time-spent li { margin: 0 }

@media (max-width: 600px) {
  h3 { flex: 1 }
  .doing { order: 1; flex-basis: 100% }
}
