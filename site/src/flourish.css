.flourish { pointer-events: none }
.spark, .scrap { transform-box: fill-box; transform-origin: center }

text {
  fill: var(--face);
  stroke: var(--night);
  stroke-width: 5;
  paint-order: stroke;
  font: 700 40px var(--font-heading);
  text-anchor: middle;
  dominant-baseline: central;
  animation: announce 2s both;
}

.winds text { font-size: 26px; animation-duration: 1.3s }

.spark { fill: white; opacity: 0; animation: spark 0.8s }
.ray { stroke: var(--gold); stroke-width: 1.6; stroke-dasharray: 16 200; opacity: 0; animation: burst 1.1s ease-out }
.ray:nth-child(even) { stroke: white; stroke-dasharray: 4 200; animation-delay: 0.15s }
.scrap { --spin: 35deg; stroke: currentColor; stroke-width: 2.6; opacity: 0; animation: fall 1.2s ease-in }
.scrap:nth-child(even) { --spin: -45deg; animation-duration: 1.4s }

@keyframes announce {
  0% { opacity: 0; scale: 0.4 }
  15%, 70% { opacity: 1; scale: 1 }
  100% { opacity: 0; translate: 0 -18px }
}

@keyframes spark {
  25% { opacity: 1; scale: 1.6 }
  100% { scale: 0.4 }
}

@keyframes burst {
  0%, 50% { opacity: 1 }
  100% { stroke-dashoffset: -80 }
}

@keyframes fall {
  0%, 25% { opacity: 1 }
  100% { translate: 0 55px; rotate: var(--spin); scale: 0.5 }
}
