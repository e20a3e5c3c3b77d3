.words { grid-area: words; font-size: 0.9rem; line-height: 1.35 }
.last-roll { margin-bottom: 0.25rem; color: var(--gold); text-wrap: balance }

/* The rows have fixed heights, so that the dice don't move under the pointer as the words change. */
.commentary { display: grid; grid-template-rows: 4.4rem 6rem }

p { margin: 0 }
.forecast { grid-area: 1 / 1; text-wrap: balance }
.moves { grid-area: 2 / 1; display: grid; align-content: start; gap: 0.4rem }
.moves p { padding-left: 0.6rem; border-left: 3px solid var(--seat); text-align: start }
.moves p:not(:last-child) { color: var(--faint) }
