.panel {
  display: grid;
  grid-template-columns: minmax(0, 1fr);
  grid-auto-rows: max-content;
  gap: 0.75rem;
  padding: 0.9rem 1.1rem 0;
  overflow-y: auto;
  color: var(--ink);
  background: var(--paper);
  outline: none;

  /* What gets the focus is scrolled this far from the edges, clear of the signal box and the tools. */
  --clearance: 9.5rem 3.5rem;
}

hgroup { display: flex; align-items: baseline; justify-content: space-between; gap: 0.5rem }
h2 { margin: 0; font: 700 1.4rem var(--font-heading) }
hgroup p { margin: 0; color: var(--faded-ink); white-space: nowrap }

.tools { position: sticky; bottom: 0; display: flex; gap: 0.35rem; padding: 0.4rem 0 0.6rem; background: var(--paper) }
.tools button { flex: 1; white-space: nowrap }

@media (width < 36rem) or (height < 32rem) {
  .panel { gap: 0.45rem; padding: 0.45rem 0.55rem 0; --clearance: 6.5rem 3rem }
  h2 { font-size: 1.1rem }
  .tools { padding: 0.25rem 0 }
}
