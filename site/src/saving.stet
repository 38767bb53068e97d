// Keeps the logbook in the browser's storage, which all of the player's tabs share.
//
// A save is made by `save_track` or `save_stamps`, and goes like this:
//
// 1. `save` makes the change to the newest logbook, so what other tabs have saved is kept.
// 2. If that can't be written, it becomes the backlog, which the page shows in place of the slot.
// 3. Each later save merges what's in storage into the backlog, and tries to write the whole of it.
//    Once that works, there's no backlog.
import storage
import ./line { LineNumber }
import ./logbook { Backlog, Logbook }
import ./play { Play }
import ./route { Route }

const key = "logbook"

// `on.outside_change` says that another tab may have saved, so it's time to call `catch_up`. That
// can be found out in the middle of a save.
pub helper saved_logbook(on.outside_change) {
  live slot = storage.slot(
    key,
    Logbook(),
    from_text: logbook.read_save,
    on.outside_change: on.outside_change(),
  )

  var backlog: Backlog? = none

  pub live log = @backlog?.book else @slot.value
  pub live has_backlog = @backlog is not none
  pub live is_unreadable = @slot.is_unreadable

  pub fn save_track(current: Play) {
    (number, words) = (current.line.number, current.route.moves().map(move => move.written()))
    save(number, it => it.save_track(number, words))
  }

  pub fn save_stamps(finished: Play) { save(finished.line.number, it => it.award(finished)) }

  fn save(on_screen: LineNumber, make_change: pure fn(edit Logbook)) {
    if @backlog is none {
      @slot.change(make_change)
    } else {
      // The slot's `change` would go on failing if another tab had saved in the meantime.
      update_backlog(on_screen)
      var book = copy @log
      make_change(edit book)
      @slot.set(book)
    }

    @backlog = if @slot.has_failed {
      Backlog { book: @slot.value, stored: in_storage() else Logbook() }
    } else {
      none
    }
  }

  // Takes in what other tabs have saved. Returns the line's track if it's not the one being played.
  pub fn catch_up(current: Play) -> Route? {
    claim if result is some(newest) { newest.puzzle == current.line.puzzle }

    update_backlog(current.line.number)

    // If the save has been cleared, the track on the screen is the only copy.
    if @slot.found is none { return none }
    newest = @log.track(current.line)
    if newest == current.route { none } else { newest }
  }

  fn update_backlog(on_screen: LineNumber) {
    if edit @backlog is some(unsaved) { unsaved.take_in(in_storage() else return, on_screen) }
  }

  // After a failed save the slot ignores other tabs, so until one succeeds, they're followed here.
  live other_tabs = storage.watch(key, on.outside_change: if @has_backlog { on.outside_change() })

  // A tab that the browser has put to sleep isn't told of other tabs' saves.
  task look_on_waking {
    loop {
      await Window.wait_for(["visibilitychange"])
      @slot.read_again()
      on.outside_change()
    }
  }
}

fn in_storage() -> Logbook? { logbook.read_save(try Storage.get(:local, key)) }
