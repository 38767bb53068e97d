// The game in progress, and all that a player can do to it.
import router
import storage
import ./hints { Hint }
import ./journey
import ./line { Line, LineNumber }
import ./logbook { Logbook }
import ./network
import ./route { Refusal, Route }
import ./solver { Descent }
import ./sound

// What the page has to say about the player's last move.
pub type Notice = nothing | refused(word: Text, why: Refusal) | hint(Hint)

pub type Phase = laying | riding | finished

live saved = storage.slot("logbook", Logbook {})
pub live log = @saved.value

pub var line: Line = network.find(number_in_address() else @log.last_line)
pub var route: Route = @log.track(@line)
pub var notice = Notice.nothing
pub var phase = Phase.laying
pub live targets = @line.targets()

// The seconds since the train left the summit.
pub var ride_time = 0.0

pub var is_motion_reduced = false

// The word that has the pointer or the focus.
var pointed: Text? = none

// The word that's outlined on the cliff. A finger can't point, so a refused word is shown too.
pub live considered: Text? = match @notice {
  :refused(word, _) if @pointed is none => word
  else => @pointed
}

fn number_in_address() -> LineNumber? { LineNumber.of(try router.query("line")?.to_int()) }

pub fn open(number: LineNumber) {
  @line = network.find(number)
  @route = @log.track(@line)
  router.replace("?line={number}")
  track_changed()
}

pub fn open_next() { open(LineNumber.of(@line.number + 1) else 1) }

pub fn point_at(word: Text?) { @pointed = word }

pub fn lay(word: Str) {
  @route.lay(word) catch refusal {
    @notice = :refused(word, refusal)
    sound.thud()
    return
  }

  sound.hammer_in(word.size - @line.puzzle.cars)
  track_changed()
}

pub fn take_up() {
  @route.take_up()
  track_changed()
}

pub fn start_over() {
  @route = @line.start()
  track_changed()
}

pub fn ask_for_hint() {
  @notice = :hint(hints.hint(@line, @route, @log.stamps(@line.number)) else return)
}

fn track_changed() {
  @phase = :laying
  @ride_time = 0.0
  @notice = :nothing
  @pointed = none
  (number, words) = (@line.number, @route.words())
  @saved.change(it => it.save_track(number, words))
}

pub fn send_train() {
  @is_motion_reduced = Window.matches_media("(prefers-reduced-motion: reduce)")
  @ride_time = 0.0
  @phase = :riding
  sound.whistle()
}

task ride {
  run while @phase == :riding

  var last_frame = await Window.next_frame()
  while @ride_time < journey.duration(@route) {
    now = await Window.next_frame()

    // A hidden tab gets no frames, and the train should wait until it's watched again.
    @ride_time += min(now - last_frame, 100.0) / 1000.0
    last_frame = now
  }

  end_ride()
}

pub fn end_ride() {
  @ride_time = journey.duration(@route)
  @phase = :finished
  sound.station_bell()
  (number, earned) = (@line.number, @targets.earned_by(Descent.of(@route)))
  @saved.change(it => it.award(number, earned))
}
