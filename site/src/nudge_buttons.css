.nudge-buttons { grid-area: nudge; display: flex; align-items: center; justify-content: center; gap: 0.5rem }
span { color: var(--faint); font-size: 0.85rem }

/* These are at least 44 pixels each way, to suit a thumb. */
button {
  width: 3.5rem;
  height: 2.75rem;
  padding: 0;
  border: 1px solid #ffffff40;
  background: var(--secondary);
  color: white;
  font-size: 1.15rem;
  font-weight: 700;
  touch-action: manipulation;
}

button[aria-disabled="true"] { opacity: 0.4; cursor: default }
button[aria-pressed="true"] { background: var(--ivory); color: var(--night); opacity: 1; box-shadow: inset 0 0 0 2px var(--night), 0 0 0 2px white }
button.closes { background: var(--gold); color: var(--night); filter: drop-shadow(0 0 0.4rem var(--gold)) }
button:focus-visible { outline: 2px solid white; outline-offset: 3px }
