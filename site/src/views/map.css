.map {
  --land: light-dark(#efe6cf, #2b2720);
  position: relative;
  overflow: hidden;
  min-height: 0;
  aspect-ratio: 1000 / 735;
  width: 100%;
  max-height: 70dvh;
  background: light-dark(#bfe0e3, #12292e);
}

@media (min-width: 1180px) and (min-height: 600px) {
  .map { aspect-ratio: auto; max-height: none }
}

.map :global(.zoomable-buttons) { top: 8px; bottom: auto }

/* It's over the lagoon, where it hides no road. */
.banner { position: absolute; inset: 22% 10px auto auto; width: 29%; max-width: 15rem; pointer-events: none }

.banner p {
  display: flex;
  align-items: center;
  gap: 6px;
  margin: 0;
  padding: 6px 12px;
  border-radius: 8px;
  font-size: 0.92rem;
  font-weight: 700;
  line-height: 1.25;
  color: var(--ink);
  background: var(--danfo);
  box-shadow: 0 2px 8px #0003;
}

.banner p > :global(svg) { flex: none }
.banner .stopped { color: var(--panel); background: var(--bad) }

.city { display: block; width: 100%; height: 100%; overflow: visible; user-select: none }

.trail {
  fill: none;
  stroke: var(--rider);
  stroke-width: 3;
  stroke-linejoin: round;
  stroke-linecap: round;
  opacity: 0.45;
}

.trail.selected { stroke-width: 5.5; opacity: 1 }

.trail.replaced { opacity: 0.15 }

.proposal {
  fill: none;
  stroke: var(--rider);
  stroke-width: 5.5;
  stroke-linejoin: round;
  stroke-dasharray: 11 6;
}

.doors, .marker { cursor: pointer }

.pin { color: var(--rider) }
.pin circle, .pin rect { fill: var(--panel); stroke: var(--rider); stroke-width: 2.5 }
.pin text { fill: currentColor; font-size: 14px; font-weight: 700; text-anchor: middle }
.selected .pin { color: var(--panel) }
.selected .pin circle, .selected .pin rect { fill: var(--rider) }
.doors .pin .alarm { fill: #e5372833; stroke: #e53728; stroke-width: 3; stroke-dasharray: 5 3.1 }

.past circle { fill: var(--rider); opacity: 0.5 }
.past path { fill: none; stroke: var(--panel); stroke-width: 2.2; stroke-linecap: round }
.past.undelivered circle { fill: var(--muted-foreground); opacity: 0.8 }

.marker { color: var(--panel) }
.marker path { fill: var(--rider); stroke: var(--panel); stroke-width: 2.5; stroke-linejoin: round }
.marker.stopped path { fill: var(--bad) }

@media (prefers-reduced-motion: no-preference) {
  .proposal { animation: march 0.7s linear infinite }
  .marker.stopped path { animation: blink 0.6s infinite alternate }
}

@keyframes blink { to { fill: var(--rider) } }
@keyframes march { to { stroke-dashoffset: -17 } }

/* A phone's map is too small to share, so its banner floats above the clock. */
@media (max-width: 700px) {
  .banner { position: fixed; z-index: 5; inset: auto 8px 68px; width: auto; max-width: none }
}
