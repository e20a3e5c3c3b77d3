/* It's 44 pixels or more each way, to suit a thumb. It overhangs the bar, so the hoops keep their room. */
.undo { flex: none; min-width: 2.75rem; height: 2.75rem; margin: -0.375rem 0 -0.375rem auto; color: white; touch-action: manipulation }
.undo[aria-disabled="true"] { background: none; opacity: 0.35; cursor: default }
