/* The panel scrolls as a whole, while its top and foot stay in view. All of that layout is in this
   file, and the other style sheets in this folder say only how each part looks.

   Scrolled halfway, it shows:

       signal box           sticks to the top
       More words above     sticks under the signal box
       ...words...
       More words below     sticks over the tools
       tools                stick to the foot

   A finished track has no word list. Send the train sticks over the tools instead, since a line
   always opens at the top.

   No script shows or hides the two signs. Each has a home at one end of the word list, where a
   cover in the paper's color lies over it. While that end is in view, the sign is at home, and
   hidden. When the end scrolls out of view it takes the cover along, but the sign sticks, and shows.

   The sizes on .panel are safe to change, since every offset and margin below is worked out from
   them. But the signal box and the tools have to be as high as those say, so a message that outgrows
   --box-height hides the upper sign. The signs, covers and tools have to be opaque, and the panel
   has to be the only box that scrolls. layout.tests checks the result. */

.panel {
  display: grid;
  grid-template-columns: minmax(0, 1fr);
  grid-auto-rows: max-content;
  gap: var(--panel-gap);
  padding: var(--panel-top) 1.1rem 0;
  overflow-y: auto;
  color: var(--ink);
  background: var(--paper);
  outline: none;

  --panel-gap: 0.75rem;
  --panel-top: 0.9rem;
  --box-height: 7.6rem;
  --sign-height: 1.1rem;
  --sign-gap: 0.25rem;
  --button-height: 2rem;
  --tools-height: calc(var(--button-height) + 1rem);
}

/* What sticks where. An offset from the top counts from inside the panel's padding, so that's taken off. */
.panel :global(:is(.signal-box, .more-words, .send)), .tools { position: sticky }
.panel :global(.signal-box) { top: calc(-1 * var(--panel-top)) }
.panel :global(.more-words.above) { top: calc(var(--box-height) - var(--panel-top)) }
.panel :global(:is(.more-words.below, .send)) { bottom: var(--tools-height) }
.tools { bottom: 0; height: var(--tools-height) }

/* The list has the upper sign, the words, and padding that's the lower sign's home. Its top margin
   pulls the upper sign's home up behind the signal box, so that it takes no room. */
.panel :global(.word-list) {
  position: relative;
  display: flex;
  flex-direction: column;
  gap: var(--sign-gap);
  margin-top: calc(-1 * (var(--sign-height) + var(--sign-gap)));
  padding-bottom: calc(var(--sign-height) + var(--sign-gap));
}

/* The lower sign comes after the list, since inside it the sign could rise no higher than the list's
   top, which may be out of sight. These margins pull it back onto its home, and take away the two
   gaps that its row adds to the panel. They only work together. */
.panel :global(.word-list) { margin-bottom: calc(-2 * var(--panel-gap)) }
.panel :global(.more-words.below) { margin-block: calc(var(--panel-gap) - var(--sign-height)) calc(-1 * var(--panel-gap)) }

.panel :global(:is(.more-words, .cover)) { height: var(--sign-height); background: var(--paper) }
.panel :global(.cover) { position: absolute; width: 100% }
.panel :global(.cover.above) { top: 0 }
.panel :global(.cover.below) { bottom: 0 }

/* From back to front, where only the order matters. The words, the upper sign and its cover come
   first, in that order, and need no number. The signal box hides them as they pass behind it. In a
   short panel, what sticks at the foot can meet the box, and has to stay in sight. The lower cover
   hides its sign, and passes behind the tools. */
.panel :global(.signal-box) { z-index: 1 }
.panel :global(:is(.more-words.below, .send)) { z-index: 2 }
.panel :global(.cover.below) { z-index: 3 }
.tools { z-index: 4 }

/* What gets the focus is scrolled clear of all that sticks. Send the train has only the tools below it. */
.panel :global(:is(.word, .go)) {
  scroll-margin-top: calc(var(--box-height) + var(--sign-height) + var(--sign-gap));
  scroll-margin-bottom: calc(var(--tools-height) + var(--sign-height));
}

.panel :global(.send) { scroll-margin-bottom: var(--tools-height) }

hgroup { display: flex; align-items: baseline; justify-content: space-between; gap: 0.5rem }
h2 { margin: 0; font: 700 1.4rem var(--font-heading) }
hgroup p { margin: 0; color: var(--faded-ink); white-space: nowrap }

.tools { display: flex; gap: 0.35rem; padding: 0.4rem 0 0.6rem; background: var(--paper) }
.tools button { flex: 1; padding-inline: 0.25rem; white-space: nowrap }

@media (pointer: coarse) {
  .panel { --button-height: 2.75rem }
}

@media (width < 36rem) or (height < 32rem) { /* phone */
  .panel {
    padding-inline: 0.55rem;
    --panel-gap: 0.45rem;
    --panel-top: 0.45rem;
    --box-height: 5.7rem;
    --tools-height: calc(var(--button-height) + 0.5rem);
  }

  h2 { font-size: 1.1rem }
  .tools { padding: 0.25rem 0 }
}

@media (width < 23rem) {
  .tools button { font-size: 0.875rem }
}

/* On the smallest phones, the panel is only about 200 pixels high. */
@media (height < 20rem) or ((orientation: portrait) and (height < 35.5rem)) { /* smallest phone */
  .panel {
    --panel-gap: 0.25rem;
    --panel-top: 0.25rem;
    --box-height: 3.5rem;
    --tools-height: calc(var(--button-height) + 0.25rem);
  }

  hgroup :is(h2, p) { line-height: 1.15 }
  hgroup p { font-size: 0.82rem }
  .tools { padding: 0.125rem 0 }
}
