.landing { cursor: pointer; filter: drop-shadow(0 1px 1.5px #000c) }
.passed-over { opacity: 0.35 }
.waiting .landing { cursor: default }
.waiting.winds { --face: #a8a5b3 }

.route { stroke: var(--face); stroke-width: 0.9; stroke-dasharray: 0.1 4; opacity: 0.5; pointer-events: none }

.aim { pointer-events: none }
.aimed { stroke: var(--face); stroke-width: 2; stroke-dasharray: 5 4 }
.snaps .aimed { stroke: #ff4d43; stroke-width: 4.5; stroke-dasharray: 4 7 }
.crossing { fill: white; stroke: var(--night); stroke-width: 1.2; filter: drop-shadow(0 0 3px white) }

.skipped circle { fill: #303868; stroke: var(--faint); stroke-width: 0.6 }
.skipped text { fill: white; font-size: 8.5px; font-weight: 700; text-anchor: middle }

/* A small hoop sets --mark-scale, to keep these readable. */
.skipped > *, .crossing { scale: var(--mark-scale, 1); transform-box: fill-box; transform-origin: center }

.skipped path { fill: currentColor; stroke: var(--night); stroke-width: 0.8; scale: calc(1.3 * var(--mark-scale, 1)); transform-origin: 50% 55% }
.skipped path + text { fill: var(--night) }
