ol { display: grid; grid-template-columns: repeat(4, 1fr); gap: 1.25rem; margin-block: 1.25rem; padding: 0; list-style: none }
li { --mark-scale: 1.7; display: grid; align-content: start; gap: 0.6rem; margin: 0 }
li p { margin: 0; color: var(--muted-foreground); font-size: 0.88rem; line-height: 1.4 }
h3 { margin: 0; color: var(--gold); font-size: 1.25rem }
h3 + p { margin-top: 0 }

footer { align-items: center }
.keys { flex: 1; margin: 0; color: var(--faint); font-size: 0.88rem }
