.postcards { display: grid; grid-template-columns: repeat(3, 1fr); gap: 0.7rem }

.postcard {
  display: grid;
  grid-template-columns: 100%;
  justify-items: center;
  gap: 0.25rem;
  padding: 0 0 0.5rem;
  overflow: hidden;
}

.postcard, .played-cliff {
  background: var(--cream);
  border: 1.5px solid var(--rule);
  border-radius: 0.6rem;
  cursor: pointer;
}

:is(.postcard, .played-cliff):is(:hover, [aria-current="true"]) { border-color: var(--girder); box-shadow: 0 0 0 1.5px var(--girder) }
svg { width: 100%; height: auto; background: linear-gradient(var(--zenith), var(--horizon) 70%) }
.peaks { fill: var(--peaks) }
.stone { fill: var(--lit-stone); stroke: var(--turf); stroke-width: 4 }
.seals { display: flex; gap: 0.3rem }
.uncharted { display: flex; flex-wrap: wrap; align-items: center; gap: 0.4rem }
.uncharted p { flex: 1 1 18rem; margin: 0 }

.number-box { display: flex; flex-flow: row wrap; align-items: center; gap: 0.4rem; margin: 0.6rem 0 0 }
.number-box :is(label, p) { flex: 1 1 18rem; margin: 0; font: inherit }
.number-box p { color: var(--signal-red); font-weight: 700 }
.entry { display: flex; gap: 0.4rem }
.entry input { width: 5rem }

h3 { margin: 1rem 0 0; font: 700 1.1rem var(--font-heading) }
.played { max-height: min(17.5rem, 55dvh); margin: 0.2rem -0.25rem 0; padding: 0.1rem 0.25rem; overflow-y: auto; list-style: none }
.played li { margin: 0; padding: 0.15rem 0 }
.played-cliff { display: flex; align-items: center; gap: 0.6rem; width: 100%; padding: 0.25rem 0.7rem }
.played-cliff b { min-width: 4.2rem }
.played-cliff small { flex: 1; color: var(--faded-ink); font-size: inherit }

/* The tenth postcard would be alone on its row, so it lies along it, and takes less height. */
@media (width >= 34rem) {
  .postcard:last-child { grid-column: 1 / -1; grid-template-columns: 9rem 1fr auto; place-items: center start; gap: 0.8rem; padding: 0 0.7rem 0 0 }
}

@media (width < 34rem) {
  .postcards { grid-template-columns: 1fr 1fr }
}
