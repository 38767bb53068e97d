// The game in progress, and all that a player can do to it.
import ./charted
import ./line { Line }
import ./route { Route }

pub var line: Line = charted.lines[0]
pub var route: Route = Route.begin(charted.lines[0].puzzle) else panic("the opening doesn't fit")
