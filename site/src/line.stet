import ./puzzle { Puzzle }
import ./route { Route }

// The light that a line is seen in. The colors are in style.css.
pub type Sky = frost | noon | canyon | dawn | dusk | night

// One of the railway's lines, which is a puzzle and its setting.
pub data Line { number: Int, name: Text, sky: Sky, puzzle: Puzzle }

pub fn Line.start(self) -> Route { Route.begin(@puzzle) else panic("the opening doesn't fit") }
