.report { --tint: var(--muted-foreground); color: var(--room) }
.report[data-service="water"] { --tint: var(--water) }
.report[data-service="heating"] { --tint: var(--heating) }
.report[data-service="wiring"] { --tint: var(--wiring) }
.report circle { fill: var(--tint); stroke: var(--room); stroke-width: 2 }
.faint { opacity: 0.45 }
.job rect { fill: var(--foreground) }
.job text { font-size: 11px; font-weight: 600; fill: var(--room) }
