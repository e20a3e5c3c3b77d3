svg { display: block; width: 100%; height: auto }
.face { fill: var(--face, var(--ivory)) }
.pip { fill: #1b1f3b }
