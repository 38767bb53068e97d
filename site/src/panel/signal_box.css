/* The height doesn't follow the message, so the words below stay still under the pointer. It
   sticks to the top, and panel.css counts on its height. */
.signal-box {
  display: grid;
  grid-template-columns: minmax(0, 1fr);
  align-content: start;
  gap: 0.35rem;
  min-height: var(--box-height);
  padding: 0.65rem 0.85rem;
  color: var(--cream);
  background: var(--girder);
  border-radius: 0.6rem;
  transition: background-color 200ms;
}

.stop { background: #8f261b }
p { margin: 0; font-size: 0.92rem; line-height: 1.35 }
.clear { align-content: center; text-align: center }
.clear p { font: 700 1.15rem/1.4 var(--font-heading) }
.reversal { display: flex; align-items: center; gap: 0.6rem; white-space: nowrap }
small { overflow: hidden; text-overflow: ellipsis; color: inherit; font-style: italic; opacity: 0.8 }
.last-word { font-size: 1.1rem; font-weight: 700; letter-spacing: 0.05em }
u { color: var(--brass); text-underline-offset: 0.25em }
.next-letters { display: flex; gap: 0.15rem }

b {
  display: grid;
  place-items: center;
  width: 2rem;
  height: 2rem;
  color: var(--ink);
  background: var(--brass);
  border-radius: 50%;
  font-size: 1.2rem;
  font-weight: 700;
}

@media (prefers-reduced-motion: no-preference) {
  .next-letters { animation: turn-around 600ms ease-out }
}

@keyframes turn-around { from { rotate: y 180deg } }

@media (width < 36rem) or (height < 32rem) { /* phone */
  .signal-box { gap: 0.15rem; padding: 0.35rem 0.6rem }
  p { font-size: 0.82rem; line-height: 1.25 }
  b { width: 1.6rem; height: 1.6rem; font-size: 1rem }
  .clear { min-height: 3.6rem }
  .clear p { font-size: 1rem }
}

@media (width < 23rem) or (height < 32rem) {
  .reversal { gap: 0.35rem }
  .last-word { font-size: 0.95rem; letter-spacing: 0.02em }
}

/* On the smallest phones, there's room for just the message, which says the same in words. */
@media (height < 20rem) or ((orientation: portrait) and (height < 35.5rem)) { /* smallest phone */
  .signal-box { align-content: center; padding: 0.2rem 0.4rem }
  .reversal { display: none }
  p, .clear p { font: 0.78rem/1.25 var(--font-sans) }
  .clear { min-height: 0 }
}
