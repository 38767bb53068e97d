ul { container-type: inline-size; display: flex; justify-content: space-between; gap: 0.4rem; margin: 0; padding: 0; list-style: none }
li { display: flex; align-items: center; gap: 0.35rem; margin: 0; line-height: 1.15 }
b { display: block; font-size: 0.85rem }
small { display: block; color: var(--faded-ink); font-size: 0.75rem; line-height: inherit }

.seal {
  display: inline-grid;
  flex: none;
  place-items: center;
  width: 1.9rem;
  height: 1.9rem;
  color: var(--faded-ink);
  border: 1.5px dashed;
  border-radius: 50%;
}

.inked { color: var(--cream); background: var(--signal-red); border-style: dotted; rotate: -12deg }

@container (width < 24.5rem) {
  li { gap: 0.25rem }
  li .seal { width: 1.5rem; height: 1.5rem; font-size: 0.75rem }
  b { font-size: 0.78rem }
  small { font-size: 0.68rem }
}

@media (prefers-reduced-motion: no-preference) {
  li .inked { animation: press 350ms 250ms ease-in backwards }
}

@keyframes press { from { scale: 3; opacity: 0 } }

/* In high contrast, an earned stamp is a solid disk, and the others are dashed rings. */
@media (forced-colors: active) {
  .inked { forced-color-adjust: none; color: Canvas; background: CanvasText; border: none }
}
