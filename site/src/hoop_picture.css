.materials { position: absolute; width: 0; height: 0 }

.hoop {
  display: block;
  width: 100%;
  height: auto;
  overflow: visible;
  stroke-linecap: round;
  stroke-linejoin: round;
  user-select: none;
}

.groove { fill: none; stroke: #3c2210aa; stroke-width: 0.8 }
.inner-shadow { fill: none; stroke: #0008; stroke-width: 2.5 }
.peg { stroke: #0009; stroke-width: 0.8 }
.start { fill: currentColor; stroke: var(--night); stroke-width: 1.2 }
.tip { fill: currentColor; fill-opacity: 0.25; stroke: currentColor; stroke-width: 1.3 }

.star {
  fill: currentColor;
  fill-opacity: 0.06;
  fill-rule: evenodd;
  stroke: currentColor;
  stroke-width: 1;
  filter: drop-shadow(0 0 2px currentColor);
  animation: shine 1.8s ease-out;
}

.bead { fill: white; animation: appear 1s 0.5s backwards }

.dream { fill: var(--seat); opacity: 0.18; animation: appear 2s; transition: opacity 0.3s }

/* It makes way for a preview, which would otherwise seem to cross it. */
.hoop:has(:global(.aim)) .dream { opacity: 0 !important }

.strand { fill: none; stroke: currentColor; stroke-width: 2.6; stroke-dasharray: 1 2; animation: pull 0.4s ease-out }
.twist { fill: none; stroke: #fffb; stroke-width: 1; stroke-dasharray: 2 3.5; animation: appear 0.2s 0.35s backwards }

/* A thread that was never closed fades, to leave the stars. */
.finished :is(.start, .tip, .twist) { display: none }
.finished .strand { stroke-width: 0.7; opacity: 0.4; transition: stroke-width 1.5s, opacity 1.5s }

@keyframes pull { from { stroke-dashoffset: 1 } }
@keyframes appear { from { opacity: 0 } }
@keyframes shine { from { fill-opacity: 0.9; stroke: white; stroke-width: 3 } }
