/* It's 44 pixels or more each way, to suit a thumb. It overhangs the bar, so the hoops keep their room. */
.undo { flex: none; min-width: 2.75rem; height: 2.75rem; margin: -0.375rem 0 -0.375rem auto; color: white; touch-action: manipulation }
.undo[aria-disabled="true"] { background: none; opacity: 0.35; cursor: default }

@media (height < 520px) {
  .undo { margin-block: -0.3rem }
}

/* On a phone, the right of the bar is just above the dice on a hoop's rim. */
@media (width < 38.75em) {
  .undo { order: -1; flex-direction: column; gap: 0; margin: -0.375rem 0 -0.375rem -0.375rem; padding: 0; font-size: 0.75rem; line-height: 1.2 }
}
