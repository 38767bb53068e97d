// What a tab couldn't save, and how that's merged with what other tabs save in the meantime.
part of logbook

// A logbook that couldn't be saved, and the one that was in storage when this tab last looked.
// Where they differ is what this tab has yet to save.
pub data Backlog { book: Logbook, stored: Logbook }

// Whether another tab's track on this line replaces this tab's. It does if that tab has changed it,
// unless the player is looking at track here that hasn't been saved.
spec fn Backlog.gives_way(self, newest: Logbook, number: Int, on_screen: Int) -> Bool {
  newest.entries.has(number)
    and newest.words(number) != @stored.words(number)
    and (number != on_screen or @book.words(number) == @stored.words(number))
}

// Adds what other tabs have saved since, so that saving the book erases none of it.
pub fn Backlog.take_in(edit self, newest: Logbook, on_screen: LineNumber) {
  claim @stored == newest

  // It has the stamps of both, and no others.
  claim every number: Int {
    every stamp: Stamp {
      @book.stamps(number).has(stamp)
        == (old @book.stamps(number).has(stamp) or newest.stamps(number).has(stamp))
    }
  }

  claim every number: Int {
    @book.words(number)
      == if old @gives_way(newest, number, on_screen) {
        newest.words(number)
      } else {
        old @book.words(number)
      }
  }

  for number, theirs in newest.entries {
    invariant @stored == old @stored
    invariant every other: Int {
      every stamp: Stamp {
        @book.stamps(other).has(stamp)
          == (old @book.stamps(other).has(stamp)
            or (not _rest.has(other) and newest.stamps(other).has(stamp)))
      }
    }

    invariant every other: Int {
      @book.words(other)
        == if not _rest.has(other) and old @gives_way(newest, other, on_screen) {
          newest.words(other)
        } else {
          old @book.words(other)
        }
    }

    before = @stored.words(number)
    edit ours = @book.entries.get_or_insert(number, Entry {})
    ours.stamps = Stamp.all.filter(stamp => ours.stamps.has(stamp) or theirs.stamps.has(stamp))
    is_in_hand = number == on_screen and ours.words != before
    if theirs.words != before and not is_in_hand { ours.words = theirs.words }
  }

  @stored = newest
}
