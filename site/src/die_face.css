svg { display: block; width: 100%; height: auto }
.face { fill: var(--face, #f7efdd) }
.pip { fill: #1b1f3b }
