.player { display: grid; grid-template-columns: minmax(0, 1fr); gap: 0.6rem; container: side / inline-size }
.seat-first { grid-area: first }
.seat-second { grid-area: second }

header { display: grid; grid-template-columns: 1fr auto; align-items: center; padding-inline: 0.75rem }
h2 { margin: 0; color: var(--seat); font-size: 1.7rem; line-height: 1.1 }
.picks { margin: 0; color: var(--faint); font-size: 0.85rem }

dl { display: flex; gap: 1.25rem; margin: 0 }
dl > div { display: flex; flex-direction: column-reverse; align-items: center; gap: 0 }
dt { color: var(--faint); font-size: 0.8rem; white-space: nowrap }
dd { margin: 0; font: 700 2.3rem/1.1 var(--font-heading); font-variant-numeric: lining-nums; animation: pop 0.5s }
.banked dd { color: var(--seat) }
.at-risk dd { font-weight: 400 }
.nothing dd { color: var(--faint) }

.prospects { display: flex; grid-column: 1 / -1; justify-content: space-between; font-size: 0.85rem; line-height: 1.35; white-space: nowrap }
.prospects p { margin: 0 }
.nudges { display: flex; align-items: center; gap: 0.25em }
.token { width: 0.7em; height: 0.7em; border: 1px solid var(--seat); border-radius: 50%; background: var(--seat) }
.token:last-of-type { margin-right: 0.15em }
.spent { background: none; opacity: 0.6 }
.needed { color: var(--gold); font-weight: 700 }

.board { position: relative; isolation: isolate }

.board::before {
  content: "";
  position: absolute;
  z-index: -1;
  inset: 3%;
  border-radius: 50%;
  box-shadow: 0 1rem 2.5rem #000a;
  transition: box-shadow 0.5s;
}

.active .board::before { box-shadow: 0 0 3rem color-mix(in srgb, var(--seat) 45%, transparent) }

.ladder { display: flex; justify-content: center; gap: 0.25rem; color: var(--faint) }
.ladder p { display: grid; margin: 0; padding: 0.25rem; font-size: 0.85rem; line-height: 1.25; text-align: end; white-space: nowrap }
.ladder small { color: inherit; font-size: 0.72rem }
.ladder .rung { flex: 0 1 2.5rem; border-radius: 0.5rem; background: #ffffff0d; text-align: center }
.ladder .lit { background: var(--seat); color: var(--night) }

footer { display: flex; flex-wrap: wrap; align-items: center; justify-content: center; gap: 0.5rem 1rem }
.breakdown { margin: 0 }

@keyframes pop { 30% { scale: 1.35 } }
