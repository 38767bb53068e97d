// A line as it's being played. No other file can make or change a Play, so the claims below hold
// whichever buttons are showing, and in whatever order they're pressed.
import ./journey
import ./line { Line }
import ./move { Shunt }
import ./route { Route }
import ./solver { Descent }
import ./stamps { Stamp, Targets }

pub type Phase = laying | riding | finished

pub type Play {
  pub readonly line: Line,
  pub readonly targets: Targets,
  pub readonly route: Route,
  pub readonly phase: Phase,
  // The shunt that the next word will make, which is none while the lever is off.
  pub readonly shunt: Shunt?,
}
  claim @route.puzzle == @line.puzzle and @line.has_targets(@targets)
  // The train leaves the summit only when the track has reached the valley.
  claim @phase == :laying or @route.has_arrived()
  // The track never changes under a train that has left.
  claim every method { @phase == :laying or @route == old @route }
  // A ride can't end unless it was under way.
  claim every method {
    if @phase == :finished { old @phase != :laying }
  }
  claim every method { @line == old @line }
  // The lever is on only where the train can shunt, and goes off whenever the track changes.
  claim @route.allows(@shunt)
  claim every method { @shunt is none or @route == old @route }
  // Only the player puts it on.
  claim every method except [work_lever] { @shunt is none or @shunt == old @shunt }

pub fn Play.new(opened: Line, route: Route) -> Play {
  proved require route.puzzle == opened.puzzle
  claim result.line == opened and result.route == route and result.phase == :laying
  claim result.shunt is none

  Play { line: opened, targets: opened.targets(), route, phase: :laying, shunt: none }
}

// Returns false if there's no lever, or it's disabled.
pub fn Play.work_lever(edit self) -> Bool {
  claim result == (@route.allows(:couple) or @route.allows(:leave))
  claim if result { (@shunt is none) != (old @shunt is none) } else { identical(self, old self) }
  claim @route == old @route and @phase == old @phase

  if not @route.can_shunt() { return false }
  @shunt = if @shunt is none { @route.lever() } else { none }
  true
}

pub fn Play.lay(edit self, word: Str) {
  claim succeeds == old @route.can_leave_on(word, @shunt)
  claim if fails {
    self == old self
  } else {
    @route.slopes == old @route.slopes + [old @route.survey(word, @shunt)]
  }

  @route.lay(word, shunt: @shunt)
  @shunt = none
}

pub fn Play.take_up(edit self) {
  claim @route.slopes == old @route.slopes[..max(1, @route.slopes.size - 1)] and @phase == :laying

  (@phase, @shunt) = (:laying, none)
  @route.take_up()
}

pub fn Play.start_over(edit self) {
  claim @route.slopes.size == 1 and @phase == :laying

  (@phase, @shunt) = (:laying, none)
  @route = @line.start()
}

// Returns false if the track is short of the valley.
pub fn Play.send_train(edit self) -> Bool {
  claim result == old @route.has_arrived()
  claim if result { @phase == :riding } else { identical(self, old self) }

  if not @route.has_arrived() { return false }
  @phase = :riding
  true
}

// Returns false if the train isn't running.
pub fn Play.end_ride(edit self) -> Bool {
  claim result == (old @phase == :riding)
  claim if result { @phase == :finished } else { identical(self, old self) }

  if @phase != :riding { return false }
  @phase = :finished
  true
}

// The moment of the journey to draw, when the train was last sent this many seconds ago.
pub fn Play.ride_time(self, elapsed: F64) -> F64 {
  claim if @phase == :riding { identical(result, elapsed) }
  claim if @phase == :laying or not @route.has_arrived() { result == 0.0 }

  match @phase {
    :laying => 0.0
    :riding => elapsed
    :finished => journey.duration(@route)
  }
}

pub spec fn Play.has_earned(self, stamp: Stamp) -> Bool {
  @phase == :finished and @line.rewards(@route, stamp)
}

// The stamps for the ride that has just ended.
pub fn Play.stamps(self) -> List<Stamp> {
  claim every stamp: Stamp { result.has(stamp) == @has_earned(stamp) }
  claim if not @route.has_arrived() { result.is_empty() }

  if @phase != :finished { return [] }
  @targets.earned_by(Descent.of(@route))
}
