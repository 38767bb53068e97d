// The game in progress, and all that a player can do to it.
import ./charted
import ./line { Line }
import ./route { Refusal, Route }

// What the page has to say about the player's last move.
pub type Notice = nothing | refused(word: Text, why: Refusal)

pub var line: Line = charted.lines[0]
pub var route: Route = charted.lines[0].start()
pub var notice = Notice.nothing

// The word that has the pointer or the focus.
var pointed: Text? = none

// The word that's outlined on the cliff. A finger can't point, so a refused word is shown too.
pub live considered: Text? = match @notice {
  :refused(word, _) if @pointed is none => word
  else => @pointed
}

pub fn point_at(word: Text?) { @pointed = word }

pub fn lay(word: Str) {
  @route.lay(word) catch refusal {
    @notice = :refused(word, refusal)
    return
  }

  track_changed()
}

pub fn take_up() {
  @route.take_up()
  track_changed()
}

pub fn start_over() {
  @route = @line.start()
  track_changed()
}

fn track_changed() {
  @notice = :nothing
  @pointed = none
}
