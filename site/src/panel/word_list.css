/* Where the list, its signs and their covers go is in panel.css. */
.more-words {
  display: flex;
  align-items: center;
  justify-content: center;
  gap: 0.2rem;
  margin: 0;
  color: var(--girder);
  font: 700 0.78rem/1 var(--font-sans);
}

.words { display: grid; grid-template-columns: repeat(auto-fill, minmax(8.2rem, 1fr)); gap: 0.35rem }

.word {
  display: flex;
  align-items: center;
  justify-content: space-between;
  gap: 0;
  min-height: 2.2rem;
  padding: 0 0.5rem;
  color: var(--ink);
  background: var(--cream);
  border: 1.5px solid var(--rule);
  border-radius: 0.45rem;
  font-size: 0.86rem;
  font-weight: 700;
  cursor: pointer;
}

u { text-decoration-color: #b07d10; text-decoration-thickness: 2px; text-underline-offset: 0.22em }
small { color: var(--faded-ink); font-size: 0.85em }
.next { background: var(--brass); border-color: #b07d10; box-shadow: 0 2px 0 #b07d10 }
.next:hover { background: #ffd873 }
.next small { color: inherit }
.used { color: var(--faded-ink); background: none; border-style: dashed; font-weight: 400 }
.used span { text-decoration: line-through }
.used u { text-decoration: none }
.would-follow { border-color: var(--girder); box-shadow: 0 0 0 1.5px var(--girder) }
.hinted, .hinted:hover { color: var(--cream); background: var(--girder) }

/* The sign has a line of its own below the word's underline, in the room that the button already has. */
.word:has(.sign) { display: grid; grid-template-columns: auto auto; align-content: center; line-height: 1 }

.sign {
  grid-column: 1 / -1;
  justify-self: start;
  margin-top: 0.25rem;
  padding: 0 0.3rem;
  color: var(--cream);
  background: var(--signal-red);
  border-radius: 0.2rem;
  font: 700 0.68rem/1.2 var(--font-sans);
  white-space: nowrap;
}

@media (width < 36rem) or (height < 32rem) { /* phone */
  .words { grid-template-columns: repeat(auto-fill, minmax(6.9rem, 1fr)); gap: 0.3rem }
  .word { padding: 0 0.3rem; font-size: 0.74rem }

  /* Only a few rows show on a phone, so the words that could be next come first. */
  .next { order: -1 }
}

/* High contrast takes away fills and shadows, so the marks are borders and shapes. */
@media (forced-colors: active) {
  .word { font-weight: 400 }
  .next { padding-inline: 0.15rem; border-width: 4px; font-weight: 700 }
  .would-follow { border-radius: 1.1rem }
  .hinted, .hinted:hover { forced-color-adjust: none; color: ButtonFace; background: ButtonText; border-color: ButtonText; outline-color: Highlight; box-shadow: none }
  .sign { margin-top: 0.15rem; line-height: 1 }
}
