.panel {
  display: grid;
  grid-template-columns: minmax(0, 1fr);
  grid-auto-rows: max-content;
  gap: var(--panel-gap);
  padding: var(--panel-top) 1.1rem 0;
  overflow-y: auto;
  color: var(--ink);
  background: var(--paper);
  outline: none;

  --panel-gap: 0.75rem;
  --panel-top: 0.9rem;
  --box-height: 7.6rem;
  --sign-height: 1.1rem;
  --button-height: 2rem;
  --tools-height: calc(var(--button-height) + 1rem);

  /* What gets the focus is scrolled this far from the edges, clear of all that sticks there. */
  --clearance: calc(var(--box-height) + var(--sign-height) + 0.25rem) calc(var(--tools-height) + var(--sign-height));
}

hgroup { display: flex; align-items: baseline; justify-content: space-between; gap: 0.5rem }
h2 { margin: 0; font: 700 1.4rem var(--font-heading) }
hgroup p { margin: 0; color: var(--faded-ink); white-space: nowrap }

.tools { position: sticky; bottom: 0; z-index: 4; display: flex; gap: 0.35rem; height: var(--tools-height); padding: 0.4rem 0 0.6rem; background: var(--paper) }
.tools button { flex: 1; padding-inline: 0.25rem; white-space: nowrap }

@media (pointer: coarse) {
  .panel { --button-height: 2.75rem }
}

@media (width < 36rem) or (height < 32rem) {
  .panel {
    padding-inline: 0.55rem;
    --panel-gap: 0.45rem;
    --panel-top: 0.45rem;
    --box-height: 5.7rem;
    --tools-height: calc(var(--button-height) + 0.5rem);
  }

  h2 { font-size: 1.1rem }
  .tools { padding: 0.25rem 0 }
}

@media (width < 23rem) {
  .tools button { font-size: 0.875rem }
}

/* On the smallest phones, the panel is only about 200 pixels high. */
@media (height < 20rem) or ((orientation: portrait) and (height < 35.5rem)) {
  .panel {
    --panel-gap: 0.25rem;
    --panel-top: 0.25rem;
    --box-height: 3.5rem;
    --tools-height: calc(var(--button-height) + 0.25rem);
  }

  hgroup :is(h2, p) { line-height: 1.15 }
  hgroup p { font-size: 0.82rem }
  .tools { padding: 0.125rem 0 }
}
