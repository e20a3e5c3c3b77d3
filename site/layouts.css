/*
Every rule that depends on the window's size is here, and each layout has one block. A view's own
sheet gives it the full layout, with the tray between the hoops.

  Layout        When                           What changes
  medium        under 60em wide                The top bar's tools lose their labels
  compact       under 47.5em wide, or short    Names and scores are smaller
  one column    under 45em wide                How to play lists its rules downward
  tray below    under 68.75em and upright      The hoops are side by side, above a row of dice
  short         under 520px high               The hoops and dice shrink, and the bonuses go
  very short    under 420px high               One sentence is left under the dice
  phone         under 38.75em wide             The hoops are stacked, above a row of dice
  narrow        under 23.75em wide             The logo and the word "Nudge" go
  large font    under 20em wide                The title, the tray and the dialogs stack their parts
  largest font  under 16em wide                Scores go above their hoop

Several can apply at once, and a later block outranks an earlier one. Widths are in em, so that they
follow the browser's font. With the usual 16 pixels, a phone is under 620 wide. It also gets the tray
of "tray below" and the words of "short", so its width is in those queries too.

Each selector begins with an ancestor, so that it outranks the view's own sheet.
*/

/* Medium */
@media (width < 60em) {
  .page .tools span { display: none }
  .page .tools button { padding-inline: 0.7rem }
  .page main { column-gap: 0.75rem }
}

/* Compact */
@media (width < 47.5em), (height < 520px) {
  .page .player { gap: 0.2rem }
  .player header { padding: 0 }
  .player h2 { font-size: 1.4rem }
  .player dl { gap: 0.75rem }
  .player dd { font-size: 1.7rem }
  .player .prospects { font-size: 0.8rem }
  .player .board { --mark-scale: 1.4 }
}

/* One column */
@media (width < 45em) {
  dialog .rules { grid-template-columns: 1fr; gap: 0.9rem }
  dialog .rules li { grid-template-columns: 7.5rem 1fr; align-items: center }
}

/* Tray below, or a phone */
@media (width < 68.75em) and (orientation: portrait), (width < 38.75em) {
  .page main { grid-template: "first second" "middle middle" / var(--hoop) var(--hoop); column-gap: 1.75rem }
  .player header { padding-inline: 0.75rem }

  .page .tray { grid-template: "prompt nudge" "dice dice" "words words" / minmax(0, 1fr) auto; gap: 0.5rem }
  .tray header { align-self: center; line-height: 1.2; text-align: start }
  .tray .dice { grid-template-columns: repeat(6, minmax(0, 1fr)); gap: 0; padding: 0.7rem 0.3rem 0.4rem; border-radius: 1rem }
}

/* In tray below, short or a phone, a forecast covers the moves, which screen readers still hear. */
@media (width < 68.75em) and (orientation: portrait), (height < 520px), (width < 38.75em) {
  .tray .words { font-size: 0.85rem }
  .tray .commentary { grid-template-rows: minmax(2.8rem, auto) }
  .tray .moves { grid-area: 1 / 1 }
  .tray .forecast + .moves { opacity: 0 }
}

/* Short */
@media (height < 520px) {
  body .page { padding-block: 0.3rem }
  .page .undo { margin-block: -0.3rem }
  .page main { --hoop: minmax(0, max(12rem, 100svh - 8.2rem)); align-items: start; padding-block: 0.3rem 0 }
  .player .ladder { display: none }

  .page .tray { gap: 0.4rem }
  .tray h2 { font-size: 1.15rem }
  .tray .dice { row-gap: 0; padding-block: 0.6rem 0.2rem }
  .tray .cube { width: min(2.5rem, 84%) }
  .tray .under { font-size: 0.75rem }
}

/* Very short */
@media (height < 420px) {
  .tray .moves p:not(:last-child) { display: none }
  .tray .words:has(.forecast) .last-roll { display: none }
}

/*
These two go by the width of a player's side, whichever layout has made it narrow. A phone has
neither. Where the ladder is wider than the hoop, its title goes above its rungs.
*/
@container side (width < 19.5rem) {
  .player .ladder { flex-wrap: wrap; gap: 0 0.15rem }
  .player .ladder p:first-child { display: flex; justify-content: center; align-items: baseline; gap: 0.3em; width: 100% }
  .player .ladder .rung { flex: 1; max-width: 2.5rem; padding-inline: 0; font-size: 0.75rem }
}

@container side (width < 13rem) {
  .player h2 { font-size: 1.1rem }
  .player dl { gap: 0.4rem }
  .player dt { font-size: 0.7rem }
  .player dd { font-size: 1.4rem }
  .player .token { display: none }
}

/* Phone. The dice are under the thumb, with the first player's hoop just above them. */
@media (width < 38.75em) {
  body .page { padding: 0.4rem 0.75rem }
  .page h1 { margin-right: auto; font-size: 1.15rem }
  .page main { grid-template: "second" "first" "middle" / minmax(0, 1fr); align-content: start; gap: 0.3rem; padding-block: 0.375rem 0.2rem }
  .page main.over { grid-template-areas: "middle" "first" "second"; gap: 1.5rem }

  /* Undo goes on the left, since the right of the bar is just above the dice on a hoop's rim. */
  .page .undo { order: -1; flex-direction: column; gap: 0; margin: -0.375rem 0 -0.375rem -0.375rem; padding: 0; font-size: 0.75rem; line-height: 1.2 }

  .tray h2 { font-size: 1.15rem }
  .tray .under { font-size: 0.75rem }

  /* A player's scores go beside their hoop. This takes nothing from the blocks above. */
  .page .player { container-name: none; grid-template-columns: 8.25rem minmax(0, 1fr); align-items: center; gap: 0 0.25rem }
  .player header { display: flex; flex-direction: column; align-items: start; gap: 0.1rem; padding: 0; line-height: 1.2 }
  .player header:has(.prospects) { align-self: end }
  .player h2 { font-size: 1.4rem }
  .player dl { flex-direction: row-reverse; gap: 0.75rem }
  .player dd { font-size: 1.7rem }
  .player .prospects { flex-direction: column; height: 2lh; font-size: 0.8rem }
  .player .board { --mark-scale: 1.4; justify-self: center; width: min(100%, max(11.25rem, 50svh - 9rem)) }
  .player .board:has(+ .ladder) { grid-area: 1 / 2 / 3 }
  .player footer { grid-column: 1 / -1; justify-content: space-between; margin-top: 0.5rem; font-size: 0.9rem }

  /* So does the ladder, with its title above its rungs. */
  .player .ladder { display: grid; grid-template-columns: repeat(6, auto); justify-content: stretch; align-self: start; gap: 1px; margin-top: 0.15rem }
  .player .ladder p { padding: 1px 0; font-size: 0.7rem; line-height: 1.15 }
  .player .ladder small { font-size: inherit }
  .player .ladder p:first-child { display: flex; grid-column: 1 / -1; gap: 0.3em }
  .player .ladder .rung { border-radius: 0.3rem }
}

/* Narrow */
@media (width < 23.75em) {
  .page > header { gap: 0.2rem }
  .page h1 img { display: none }
  .page .tools button { padding-inline: 0.6rem }
  .tray .nudge-buttons span { display: none }
  .tray .nudge-buttons button { width: 3rem }
  dialog .choice { padding-inline: 0.5rem }
}

/* Large font */
@media (width < 20em) {
  .page > header { flex-wrap: wrap; row-gap: 0.5rem }
  .page h1 { order: -2; width: 100% }
  .page .tools button { padding-inline: 0.45rem }

  .page .tray { grid-template: "prompt" "nudge" "dice" "words" / minmax(0, 1fr) }
  .tray header { text-align: center }
  .tray .dice { grid-template-columns: repeat(3, minmax(0, 1fr)) }
  .tray .cube { width: min(2.5rem, 84%) }

  dialog .rules li, dialog .exhibits { grid-template-columns: minmax(0, 1fr) }
  dialog .opponents, dialog .rings { grid-template-columns: 1fr }
}

/* Largest font. There's no room beside the hoop. */
@media (width < 16em) {
  .page .player { grid-template-columns: minmax(0, 1fr); gap: 0.2rem; margin-bottom: 0.5rem }
  .player header { flex-flow: row wrap; align-items: center; justify-content: space-between; gap: 0 0.3rem }
  .player h2 { font-size: 1.1rem }
  .player dl { flex-direction: row; gap: 0.4rem }
  .player dd { font-size: 1.4rem }
  .player .prospects { flex-direction: row; width: 100%; height: auto; font-size: 0.75rem }
  .player .board:has(+ .ladder) { grid-area: auto }
}
