.page {
  display: grid;
  grid-template: auto 1fr / minmax(0, 1fr);
  min-height: 100svh;
  padding: 0.9rem 1.5rem;
  overflow-x: clip;
  background: radial-gradient(120% 80% at 50% 0, #2a2c5e, var(--night) 75%);
}

header { display: flex; align-items: center; justify-content: space-between; gap: 0.5rem }
h1 { display: flex; align-items: center; gap: 0.5em; margin: 0; font-size: 1.5rem; white-space: nowrap }
h1 img { width: 1.5em; height: 1.5em }
.tools { display: flex }
.tools button { color: var(--faint) }

/* The hoops are as large as the window's height allows. */
main {
  --hoop: minmax(0, max(20rem, 100svh - 16rem));
  display: grid;
  grid-template: "first middle second" / var(--hoop) clamp(13rem, 25vw, 17.5rem) var(--hoop);
  place-content: center;
  align-items: center;
  gap: 1rem 1.75rem;
  padding-block: 0.5rem;
}

@media (width < 60em) {
  .tools span { display: none }
  .tools button { padding-inline: 0.7rem }
  main { column-gap: 0.75rem }
}

@media (height < 520px) {
  .page { padding-block: 0.3rem }
  main { --hoop: minmax(0, max(12rem, 100svh - 8.2rem)); align-items: start; padding-block: 0.3rem 0 }
}

@media (width < 38.75em), (width < 68.75em) and (orientation: portrait) {
  main { grid-template: "first second" "middle middle" / var(--hoop) var(--hoop); column-gap: 1.75rem }
}

/* On a phone, the dice are under the thumb, with the first player's hoop just above them. */
@media (width < 38.75em) {
  .page { padding: 0.4rem 0.75rem }
  h1 { margin-right: auto; font-size: 1.15rem }
  main { grid-template: "second" "first" "middle" / minmax(0, 1fr); align-content: start; gap: 0.3rem; padding-block: 0.375rem 0.2rem }
  main.over { grid-template-areas: "middle" "first" "second"; gap: 1.5rem }
}

@media (width < 23.75em) {
  header { gap: 0.2rem }
  h1 img { display: none }
  .tools button { padding-inline: 0.6rem }
}

/* On a phone with a large font, the title has a line to itself. */
@media (width < 20em) {
  header { flex-wrap: wrap; row-gap: 0.5rem }
  h1 { order: -2; width: 100% }
  .tools button { padding-inline: 0.45rem }
}
