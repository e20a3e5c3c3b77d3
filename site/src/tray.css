.tray { grid-area: middle; display: grid; grid-template: "prompt" "dice" "nudge" "words" / minmax(0, 1fr); gap: 0.75rem; min-width: 0; text-align: center }

h2 { margin: 0; color: var(--seat); font-size: 1.4rem }
.roll-count { margin: 0; color: var(--faint); font-size: 0.85rem }

.dice {
  grid-area: dice;
  display: grid;
  grid-template-columns: repeat(3, minmax(0, 1fr));
  gap: 0.5rem 0.2rem;
  padding: 1.3rem 0.7rem 0.5rem;
  border: 3px solid #8a5b32;
  border-radius: 1.4rem;
  background: radial-gradient(#1d2452, #0d1029);
  box-shadow: inset 0 0.2rem 1rem #000a, 0 1rem 2rem #0006;
}

.die {
  display: grid;
  grid-template-columns: minmax(0, 1fr);
  justify-items: center;
  align-content: start;
  gap: 0.6rem;
  padding: 0;
  outline: none;
  background: none;
  opacity: 1;
  transition: opacity 0.3s;
  touch-action: manipulation;
}

.cube {
  width: min(4rem, 84%);
  border-radius: 21%;
  box-shadow: 0 0.25rem 0 color-mix(in srgb, var(--face) 62%, black), 0 0.5rem 0.7rem #0009;
  transition: translate 0.15s, scale 0.3s, opacity 0.3s;
  animation: tumble 0.45s ease-out backwards;
}

.die[aria-disabled="true"] { cursor: default }
.die:focus-visible .cube { outline: 2px solid white; outline-offset: 4px }
.lifted .cube { translate: 0 -0.3rem }
.closes .cube { filter: drop-shadow(0 0 0.6rem var(--gold)) }
.theirs .die:not(.lifted, .taken) { opacity: 0.55 }
.stuck .cube { opacity: 0.3 }
.taken .cube { opacity: 0.2; scale: 0.8 }

.under { display: grid; align-content: start; height: 2lh; font-size: 0.9rem; line-height: 1.15; white-space: nowrap }
.blocks { color: #c3b0ff; font-size: 0.85em }
.caption { color: var(--face); font-weight: 700 }
:is(.taken, .stuck) .caption { color: var(--faint); font-weight: 400 }

@keyframes tumble {
  from { opacity: 0; transform: translateY(-2.5rem) rotate(-220deg) scale(0.5) }
  70% { opacity: 1; transform: translateY(0.2rem) rotate(12deg) }
}
