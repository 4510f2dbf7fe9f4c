polyline { fill: none; stroke-linejoin: round; stroke-linecap: round }
.pipe { stroke: var(--pipe); stroke-width: 2.5 }
.pipe.lit { stroke: var(--tint) }
.trail { stroke: var(--tint); stroke-width: 7 }
.flow-dots { stroke: var(--room); stroke-width: 3; stroke-dasharray: 0.1 11.9 }

.drips ellipse { fill: var(--water) }
.drips path { stroke: var(--water); stroke-width: 4; stroke-linecap: round; stroke-dasharray: 1 11 }

.fixture { color: var(--muted-foreground) }
.fixture circle, .plate rect { fill: var(--room); stroke: var(--pipe); stroke-width: 1.5 }
.fixture text { font-size: 11px; font-style: italic; text-anchor: middle; fill: var(--muted-foreground) }
.plate text { font-size: 12px; font-weight: 600; text-anchor: middle; fill: var(--foreground) }

.cause { color: var(--room) }
.cause circle, .cause rect { fill: var(--tint); stroke: var(--tint) }
.plate.cause text { fill: var(--room) }
.cause .pulse { stroke-width: 12; opacity: 0.25 }

/* The movement draws the eye when the scene changes, and then stops. */
@media (prefers-reduced-motion: no-preference) {
  .flow-dots { animation: toward-cause 0.9s linear 10 }
  .drips path { animation: toward-cause 0.9s linear 10 reverse }
  .cause .pulse { animation: pulse 1.8s ease-out 5 }
}

@keyframes toward-cause { to { stroke-dashoffset: 12 } }
@keyframes pulse { from { transform: scale(0.9); opacity: 0.6 } to { transform: scale(1.35); opacity: 0 } }
