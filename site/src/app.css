.app { display: grid; grid-template: auto minmax(0, 1fr) / minmax(0, 1fr); height: 100dvh }

header {
  display: flex;
  align-items: center;
  gap: 0.25rem;
  padding: 0.45rem 1rem;
  color: var(--cream);
  background: var(--girder);
  border-bottom: 3px solid var(--brass);
}

h1 { margin: 0 auto 0 0; font-size: 1.5rem; color: inherit }

h1 span {
  margin-left: 0.4rem;
  color: var(--brass);
  font: 700 0.72rem var(--font-sans);
  letter-spacing: 0.2em;
  text-transform: uppercase;
}

main { display: grid; grid-template: minmax(0, 1fr) / minmax(0, 1fr) clamp(21rem, 36vw, 29rem) }
.stage { position: relative; overflow: hidden }
header button { color: inherit; background: none }
header button:hover { background: #ffffff22 }
header button:focus-visible { outline-color: var(--brass) }

/* The cliff stays in view while the words scroll under it. */
@media (orientation: portrait) {
  main { grid-template: min(96vw, 45dvh) minmax(0, 1fr) / minmax(0, 1fr) }
}

@media (width < 36rem) {
  header { padding: 0.15rem 0.4rem 0.15rem 0.7rem }
  h1 { font-size: 1.15rem; line-height: 1.1 }
  h1 span { display: block; margin: 0; font-size: 0.58rem }
}

/* Zoomed far in, there's no room for the cliff and the words at once, so the whole page scrolls. */
@media (height < 16rem) or ((width < 34rem) and (height < 28rem)) {
  .app { height: auto }
  main { grid-template: 100dvh auto / minmax(0, 1fr) }
}
