figure { width: min(100%, 22rem); margin: 0; padding: 0.75rem; border-radius: 1rem; background: #0d102999 }
svg { display: block; width: 100%; height: auto }
text { fill: var(--faint); font-size: 11px }
figcaption { color: var(--faint); font-size: 0.8rem; margin-top: 0.4rem; text-align: center }

.grid { stroke: #ffffff1c }
.risked { fill: var(--seat); opacity: 0.25 }
.kept { fill: none; stroke: var(--seat); stroke-width: 2; stroke-linejoin: round }
