.lever {
  position: absolute;
  right: 0.9rem;
  bottom: 0.9rem;
  display: flex;
  align-items: center;
  max-width: calc(100% - 0.5rem);
  color: var(--ink);
  background: var(--paper);
  border-radius: 0.6rem;
  box-shadow: 0 2px 6px #0006;
}

p { margin: 0; padding: 0 0.6rem; font-size: 0.82rem; line-height: 1.15 }

button {
  display: flex;
  flex: none;
  align-items: center;
  gap: 0.4rem;
  height: 2.75rem;
  padding: 0 0.6rem;
  color: var(--ink);
  background: var(--cream);
  border: 2px solid var(--girder);
  border-radius: 0.6rem;
  font-weight: 700;
  cursor: pointer;
}

button:focus-visible { outline: 3px solid var(--cream); box-shadow: 0 0 0 7px var(--ink) }
button:disabled { color: var(--faded-ink); background: none; border: 1.5px dashed; opacity: 1; cursor: default }
button:enabled::after { content: "off" / ""; width: 1.7rem; font-size: 0.75rem; text-transform: uppercase }
button[aria-pressed="true"] { color: var(--cream); background: var(--girder) }
button[aria-pressed="true"]::after { content: "on" / ""; color: var(--brass) }

svg { width: 1.75rem; height: 1.625rem; fill: currentColor }
.handle { rotate: -32deg }
.handle path { stroke: currentColor; stroke-width: 3 }
:enabled .handle circle { fill: var(--signal-red) }
[aria-pressed="true"] .handle { rotate: 32deg }
[aria-pressed="true"] .handle circle { fill: var(--brass) }

@media (prefers-reduced-motion: no-preference) {
  .handle { transition: rotate 150ms }
}

@media (width < 36rem) or (height < 32rem) { /* phone */
  .lever { right: 0.25rem; bottom: 0.125rem }
  button { gap: 0.25rem; height: 2.5rem; padding: 0 0.4rem; font-size: 0.85rem }
  p { padding: 0 0.4rem; font-size: 0.75rem }
}
