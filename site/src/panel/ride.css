.choices { display: grid; grid-template-columns: 1fr 1fr; gap: 0.35rem }
.go { width: 100%; min-height: 3rem; font-size: 1.1rem; font-weight: 700 }

.stops { display: flex; flex-wrap: wrap; justify-content: center; gap: 0.35rem; margin: 0; padding: 0; list-style: none }

li {
  margin: 0;
  padding: 0.25rem 0.7rem;
  background: var(--cream);
  border: 1.5px solid var(--rule);
  border-radius: 1rem;
  font-weight: 700;
  transition: background-color 300ms;
}

.current { background: var(--brass) }
.more { margin: 0; color: var(--faded-ink); font-size: 0.85rem; text-align: center }

@media (forced-colors: active) {
  .current { outline: 3px solid; outline-offset: -2px }
}
