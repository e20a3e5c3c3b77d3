.player { display: grid; grid-template-columns: minmax(0, 1fr); gap: 0.6rem; container-type: inline-size }
.seat-first { grid-area: first }
.seat-second { grid-area: second }

header { display: grid; grid-template-columns: 1fr auto; align-items: center; padding-inline: 0.75rem }
h2 { margin: 0; color: var(--seat); font-size: 1.7rem; line-height: 1.1 }
.picks { margin: 0; color: var(--faint); font-size: 0.85rem }

dl { display: flex; gap: 1.25rem; margin: 0 }
dl > div { display: flex; flex-direction: column-reverse; align-items: center; gap: 0 }
dt { color: var(--faint); font-size: 0.8rem; white-space: nowrap }
dd { margin: 0; font: 700 2.3rem/1.1 var(--font-heading); font-variant-numeric: lining-nums; animation: pop 0.5s }
.banked dd { color: var(--seat) }
.at-risk dd { font-weight: 400 }
.nothing dd { color: var(--faint) }

.prospects { display: flex; grid-column: 1 / -1; justify-content: space-between; font-size: 0.85rem; line-height: 1.35; white-space: nowrap }
.prospects p { margin: 0 }
.nudges { display: flex; align-items: center; gap: 0.25em }
.token { width: 0.7em; height: 0.7em; border: 1px solid var(--seat); border-radius: 50%; background: var(--seat) }
.token:last-of-type { margin-right: 0.15em }
.spent { background: none; opacity: 0.6 }
.needed { color: var(--gold); font-weight: 700 }

.board { position: relative; isolation: isolate }

.board::before {
  content: "";
  position: absolute;
  z-index: -1;
  inset: 3%;
  border-radius: 50%;
  box-shadow: 0 1rem 2.5rem #000a;
  transition: box-shadow 0.5s;
}

.active .board::before { box-shadow: 0 0 3rem color-mix(in srgb, var(--seat) 45%, transparent) }

.ladder { display: flex; justify-content: center; gap: 0.25rem; color: var(--faint) }
.ladder p { display: grid; margin: 0; padding: 0.25rem; font-size: 0.85rem; line-height: 1.25; text-align: end; white-space: nowrap }
.ladder small { color: inherit; font-size: 0.72rem }
.ladder .rung { flex: 0 1 2.5rem; border-radius: 0.5rem; background: #ffffff0d; text-align: center }
.ladder .lit { background: var(--seat); color: var(--night) }

footer { display: flex; flex-wrap: wrap; align-items: center; justify-content: center; gap: 0.5rem 1rem }
.breakdown { margin: 0 }

@keyframes pop { 30% { scale: 1.35 } }

@media (width < 47.5em), (height < 520px) {
  .player { gap: 0.2rem }
  header { padding: 0 }
  h2 { font-size: 1.4rem }
  dl { gap: 0.75rem }
  dd { font-size: 1.7rem }
  .prospects { font-size: 0.8rem }
  .board { --mark-scale: 1.4 }
}

@media (width >= 38.75em) {
  @media (height < 520px) {
    .ladder { display: none }
  }

  @media (orientation: portrait) {
    header { padding-inline: 0.75rem }
  }

  /* Where the ladder is wider than the hoop, its title goes above its rungs. */
  @container (width < 19.5rem) {
    .ladder { flex-wrap: wrap; gap: 0 0.15rem }
    .ladder p:first-child { display: flex; justify-content: center; align-items: baseline; gap: 0.3em; width: 100% }
    .ladder .rung { flex: 1; max-width: 2.5rem; padding-inline: 0; font-size: 0.75rem }
  }

  @container (width < 13rem) {
    h2 { font-size: 1.1rem }
    dl { gap: 0.4rem }
    dt { font-size: 0.7rem }
    dd { font-size: 1.4rem }
    .token { display: none }
  }
}

@media (width < 38.75em) {
  .player { grid-template-columns: 8.25rem minmax(0, 1fr); align-items: center; gap: 0 0.25rem }
  header { display: flex; flex-direction: column; align-items: start; gap: 0.1rem; line-height: 1.2 }
  header:has(.prospects) { align-self: end }
  .prospects { flex-direction: column; height: 2lh }
  dl { flex-direction: row-reverse }
  .board:has(+ .ladder) { grid-area: 1 / 2 / 3 }
  .board { justify-self: center; width: min(100%, max(11.25rem, 50svh - 9rem)) }
  footer { grid-column: 1 / -1; justify-content: space-between; margin-top: 0.5rem; font-size: 0.9rem }

  /* The ladder goes beside the hoop, with its title above its rungs. */
  .ladder { display: grid; grid-template-columns: repeat(6, auto); justify-content: stretch; align-self: start; gap: 1px; margin-top: 0.15rem }
  .ladder p { padding: 1px 0; font-size: 0.7rem; line-height: 1.15 }
  .ladder small { font-size: inherit }
  .ladder p:first-child { display: flex; grid-column: 1 / -1; gap: 0.3em }
  .ladder .rung { border-radius: 0.3rem }
}

/* On a phone with a large font, there's no room beside the hoop. */
@media (width < 16em) {
  .player { grid-template-columns: minmax(0, 1fr); gap: 0.2rem; margin-bottom: 0.5rem }
  header { flex-flow: row wrap; align-items: center; justify-content: space-between; gap: 0 0.3rem }
  h2 { font-size: 1.1rem }
  dl { flex-direction: row; gap: 0.4rem }
  dd { font-size: 1.4rem }
  .prospects { flex-direction: row; width: 100%; height: auto; font-size: 0.75rem }
  .board:has(+ .ladder) { grid-area: auto }
}
