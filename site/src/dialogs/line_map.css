.postcards { display: grid; grid-template-columns: repeat(3, 1fr); gap: 0.7rem }

.postcard {
  display: grid;
  grid-template-columns: 100%;
  justify-items: center;
  gap: 0.25rem;
  padding: 0 0 0.5rem;
  overflow: hidden;
  background: var(--cream);
  border: 1.5px solid var(--rule);
  border-radius: 0.6rem;
  cursor: pointer;
}

.postcard:hover, .postcard[aria-current="true"] { border-color: var(--girder); box-shadow: 0 0 0 1.5px var(--girder) }
svg { width: 100%; height: auto; background: linear-gradient(var(--zenith), var(--horizon) 70%) }
.peaks { fill: var(--peaks) }
.stone { fill: var(--lit-stone); stroke: var(--turf); stroke-width: 4 }
.seals { display: flex; gap: 0.3rem }
.uncharted { display: flex; flex-wrap: wrap; align-items: center; gap: 0.4rem }
.uncharted p { flex: 1 1 18rem; margin: 0 }

@media (width < 34rem) {
  .postcards { grid-template-columns: 1fr 1fr }
}
