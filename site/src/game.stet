// The game in progress, and all that a player can do to it.
import router
import storage
import ./dead_ends { DeadEnds }
import ./hints { Hint }
import ./journey
import ./line { LineNumber }
import ./logbook { Backlog, Logbook }
import ./network
import ./opening
import ./play { Play }
import ./route { Refusal }
import ./sound

// What the page has to say about the player's last move, or about their save.
pub type Notice = nothing | unreadable_save | refused(word: Text, why: Refusal) | hint(Hint)

const save_key = "logbook"

live saved =
  storage.slot(save_key, Logbook(), from_text: logbook.read_save, on.outside_change: catch_up())

// After a failed save the slot ignores other tabs, so until one succeeds, they're followed here.
var backlog: Backlog? = none
live other_tabs = storage.watch(save_key, on.outside_change: if @backlog is not none { catch_up() })

pub live log = @backlog?.book else @saved.value

var current: Play = resume(number_in_address() else @log.last_line)
pub live line = @current.line
pub live targets = @current.targets
pub live route = @current.route
pub live shunt = @current.shunt
pub live phase = @current.phase
pub live stamps = @current.stamps()

pub var notice: Notice = :nothing

pub var dead_ends_seen = DeadEnds()

// The seconds since the train was sent. It changes at every frame, so it has a var of its own.
var elapsed = 0.0
pub live ride_time = @current.ride_time(@elapsed)

pub var is_motion_reduced = false

// The word that has the pointer or the focus.
var pointed: Text? = none

// The word that's outlined on the cliff. A finger can't point, so a refused word is shown too.
pub live considered: Text? = match @notice {
  :refused(word, _) if @pointed is none => word
  else => @pointed
}

fn number_in_address() -> LineNumber? { LineNumber.of(try router.query("line")?.to_int()) }

// The address always names the line, so that it's the one that gets reloaded or shared.
task name_line_in_address {
  restart on @line.number

  router.replace("?line={@line.number}")
}

fn resume(number: LineNumber) -> Play {
  opened = network.find(number)
  Play(opened, @log.track(opened))
}

// Each move saves the whole track, so a tab that fell behind would erase what another has laid.
fn catch_up() {
  update_backlog()

  // If the save has been cleared, the track on the screen is the only copy.
  if @saved.found is none { return }
  opened = @line
  newest = @log.track(opened)
  if newest == @route { return }
  @current = Play(opened, newest)
  @notice = :nothing
}

fn update_backlog() {
  on_screen = @line.number
  if edit @backlog is some(unsaved) { unsaved.take_in(in_storage() else return, on_screen) }
}

fn in_storage() -> Logbook? { logbook.read_save(try Storage.get(:local, save_key)) }

// A tab that the browser has put to sleep isn't told of other tabs' saves.
task catch_up_on_waking {
  loop {
    await Window.wait_for(["visibilitychange"])
    @saved.read_again()
    catch_up()
  }
}

task tell_of_unreadable_save {
  run while @saved.is_unreadable

  @notice = :unreadable_save
}

// A task sees the track that's drawn, however it came, and not one that a save only passes through.
task look_for_dead_end {
  restart on @route

  @dead_ends_seen.see(@route)
}

pub fn open(number: LineNumber) {
  opening.begin()
  @current = resume(number)
  @dead_ends_seen = DeadEnds()

  // The line may be the one that was open, and then its track is no different.
  look_for_dead_end.restart()
  track_changed()
}

pub fn open_next() { open(LineNumber.of(@line.number + 1) else 1) }

pub fn point_at(word: Text?) { @pointed = word }

// Enter lays the word that has the focus, so that's the one to show when no other is pointed at.
pub fn point_at_focus() {
  focused = Window.find(".word:focus", "aria-label").map(((word, _)) => word)
  @pointed = focused.first_where(word => not @route.has_used(word))
}

pub fn work_lever() {
  if not @current.work_lever() { return }

  // A refusal was for the lever as it stood. A hint stays, since it may be what asked for this.
  if @notice is :refused(_, _) { @notice = :nothing }
  save_backlog()
}

pub fn lay(word: Str) {
  @current.lay(word) catch refusal {
    @notice = :refused(word, refusal)
    sound.thud()
    save_backlog()
    return
  }

  sound.hammer_in(word.size - @route.last().start_cars)
  track_changed()
}

pub fn take_up() {
  if @route.moves().is_empty() { return }
  @current.take_up()
  track_changed()
}

pub fn start_over() {
  @current.start_over()
  track_changed()
}

pub fn ask_for_hint() {
  @notice = :hint(hints.hint(@line, @route, @log.stamps(@line.number)) else return)
  save_backlog()
}

fn track_changed() {
  @notice = :nothing
  point_at_focus()
  save_track(@line.number, @route.moves().map(move => move.written()))

  // If saving came upon another tab's save, that has just put the track back to before this move.
  catch_up()
}

pub fn send_train() {
  if not @current.send_train() { return }
  @is_motion_reduced = Window.matches_media("(prefers-reduced-motion: reduce)")
  @elapsed = 0.0
  sound.whistle()
  save_backlog()
}

task ride {
  run while @phase == :riding

  var last_frame = await Window.next_frame()
  while @elapsed < journey.duration(@route) {
    now = await Window.next_frame()

    // A hidden tab gets no frames, and the train should wait until it's watched again.
    @elapsed += min(now - last_frame, 100.0) / 1000.0
    last_frame = now
  }

  end_ride()
}

pub fn end_ride() {
  if not @current.end_ride() { return }
  sound.station_bell()
  save_stamps(@current)
}

fn save_track(number: LineNumber, words: [Text]) { save(it => it.save_track(number, words)) }

fn save_stamps(finished: Play) { save(it => it.award(finished)) }

// Even a move that changes nothing is a chance to save what couldn't be saved before.
fn save_backlog() {
  if @backlog is not none {
    save_track(@line.number, @route.moves().map(move => move.written()))
  }
}

// The change is made to the newest logbook, so another tab's stamps and track are kept.
fn save(make_change: pure fn(edit Logbook)) {
  if @backlog is none {
    @saved.change(make_change)
  } else {
    // The slot's `change` would go on failing if another tab had saved in the meantime.
    update_backlog()
    var book = copy @log
    make_change(edit book)
    @saved.set(book)
  }

  @backlog = if @saved.has_failed {
    Backlog { book: @saved.value, stored: in_storage() else Logbook() }
  } else {
    none
  }
}
