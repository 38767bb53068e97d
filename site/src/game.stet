// The game in progress, and all that a player can do to it.
import router
import ./dead_ends { DeadEnds }
import ./hints { Hint }
import ./journey
import ./line { LineNumber }
import ./line_change
import ./network
import ./play { Play }
import ./pointer
import ./ride_clock
import ./route { Refusal }
import ./saving { saved_logbook }
import ./sound

// What the page has to say about the player's last move, or about their save.
pub type Notice = nothing | unreadable_save | refused(word: Text, why: Refusal) | hint(Hint)

live saved = saved_logbook(on.outside_change: catch_up())
pub live log = @saved.log

var current: Play = resume(number_in_address() else @log.last_line)
pub live line = @current.line
pub live targets = @current.targets
pub live route = @current.route
pub live shunt = @current.shunt
pub live phase = @current.phase
pub live stamps = @current.stamps()
pub live ride_time = @current.ride_time(ride_clock.seconds)

pub var notice: Notice = :nothing

pub var dead_ends_seen = DeadEnds()

pub var is_motion_reduced = false

// The word that's outlined on the cliff. A finger can't point, so a refused word is shown too.
pub live considered: Text? = match @notice {
  :refused(word, _) if pointer.pointed is none => word
  else => pointer.pointed
}

fn number_in_address() -> LineNumber? { LineNumber.of(try router.query("line")?.to_int()) }

// The address always names the line, so that it's the one that gets reloaded or shared.
task name_line_in_address {
  restart on @line.number

  router.replace("?line={@line.number}")
}

fn resume(number: LineNumber) -> Play {
  opened = network.find(number)
  Play(opened, @log.track(opened))
}

// Each move saves the whole track, so a tab that fell behind would erase what another has laid.
fn catch_up() {
  shown = @current
  newest = @saved.catch_up(shown) else return
  @current = Play(shown.line, newest)
  @notice = :nothing
}

task tell_of_unreadable_save {
  run while @saved.is_unreadable

  @notice = :unreadable_save
}

// A task sees the track that's drawn, however it came, and not one that a save only passes through.
task look_for_dead_end {
  restart on @route

  @dead_ends_seen.see(@route)
}

pub type Action =
  | open(LineNumber)
  | open_next
  | lay(word: Text)
  | take_up
  | start_over
  | work_lever
  | ask_for_hint
  | send_train
  | end_ride

// What came of an action, which decides what's saved.
type Outcome = ignored | same_track | new_track | ride_ended

// Every action is taken here, so none can forget to save.
pub fn act(chosen: Action) {
  outcome: Outcome = match chosen {
    :open(number) => open(number)
    :open_next => open(LineNumber.of(@line.number + 1) else 1)
    :lay(word) => lay(word)
    :take_up => take_up()
    :start_over => start_over()
    :work_lever => work_lever()
    :ask_for_hint => ask_for_hint()
    :send_train => send_train()
    :end_ride => end_ride()
  }

  match outcome {
    :ignored => return

    // There's nothing new to save, but it's a chance to save what couldn't be saved before.
    :same_track => if @saved.has_backlog { save_track() }
    :new_track => {
      @notice = :nothing
      pointer.point_at_focus(@route)
      save_track()

      // If saving came upon another tab's save, that has just put the track back to how it was.
      catch_up()
    }
    :ride_ended => save_stamps()
  }
}

// These two are named by the claim in app.stet, which keeps all other code from saving the logbook.
fn save_track() { @saved.save_track(@current) }
fn save_stamps() { @saved.save_stamps(@current) }

fn open(number: LineNumber) -> Outcome {
  line_change.begin()
  @current = resume(number)
  @dead_ends_seen = DeadEnds()

  // The line may be the one that was open, and then its track is no different.
  look_for_dead_end.restart()
  :new_track
}

fn lay(word: Str) -> Outcome {
  @current.lay(word) catch refusal {
    @notice = :refused(word, refusal)
    sound.thud()
    return :same_track
  }

  sound.hammer_in(word.size - @route.last().start_cars)
  :new_track
}

fn take_up() -> Outcome {
  if @route.moves().is_empty() { return :ignored }
  @current.take_up()
  :new_track
}

fn start_over() -> Outcome {
  @current.start_over()
  :new_track
}

fn work_lever() -> Outcome {
  if not @current.work_lever() { return :ignored }

  // A refusal was for the lever as it stood. A hint stays, since it may be what asked for this.
  if @notice is :refused(_, _) { @notice = :nothing }
  :same_track
}

fn ask_for_hint() -> Outcome {
  @notice = :hint(hints.hint(@line, @route, @log.stamps(@line.number)) else return :ignored)
  :same_track
}

fn send_train() -> Outcome {
  if not @current.send_train() { return :ignored }
  @is_motion_reduced = Window.matches_media("(prefers-reduced-motion: reduce)")
  ride_clock.reset()
  sound.whistle()
  :same_track
}

fn end_ride() -> Outcome {
  if not @current.end_ride() { return :ignored }
  sound.station_bell()
  :ride_ended
}

task ride {
  run while @phase == :riding

  await ride_clock.run_until(journey.duration(@route))
  act(:end_ride)
}
