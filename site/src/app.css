.page {
  display: grid;
  grid-template: auto 1fr / minmax(0, 1fr);
  min-height: 100svh;
  padding: 0.9rem 1.5rem;
  overflow-x: clip;
  background: radial-gradient(120% 80% at 50% 0, #2a2c5e, var(--night) 75%);
}

header { display: flex; align-items: center; justify-content: space-between; gap: 0.5rem }
h1 { display: flex; align-items: center; gap: 0.5em; margin: 0; font-size: 1.5rem; white-space: nowrap }
h1 img { width: 1.5em; height: 1.5em }
.tools { display: flex }
.tools button { color: var(--faint) }

/* The hoops are as large as the window's height allows. */
main {
  --hoop: minmax(0, max(20rem, 100svh - 16rem));
  display: grid;
  grid-template: "first middle second" / var(--hoop) clamp(13rem, 25vw, 17.5rem) var(--hoop);
  place-content: center;
  align-items: center;
  gap: 1rem 1.75rem;
  padding-block: 0.5rem;
}
