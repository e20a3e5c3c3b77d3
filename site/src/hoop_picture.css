.materials { position: absolute; width: 0; height: 0 }

.hoop {
  display: block;
  width: 100%;
  height: auto;
  overflow: visible;
  stroke-linecap: round;
  stroke-linejoin: round;
  user-select: none;
}

.groove { fill: none; stroke: #3c2210aa; stroke-width: 0.8 }
.inner-shadow { fill: none; stroke: #0008; stroke-width: 2.5 }
.peg { stroke: #0009; stroke-width: 0.8 }
.start { fill: currentColor; stroke: var(--night); stroke-width: 1.2 }
.tip { fill: currentColor; fill-opacity: 0.25; stroke: currentColor; stroke-width: 1.3 }

.star {
  fill: currentColor;
  fill-opacity: 0.16;
  fill-rule: evenodd;
  stroke: currentColor;
  stroke-width: 1.2;
  filter: drop-shadow(0 0 3px currentColor);
}

.strand { fill: none; stroke: currentColor; stroke-width: 2.6 }
.twist { fill: none; stroke: #fffb; stroke-width: 1; stroke-dasharray: 2 3.5 }
