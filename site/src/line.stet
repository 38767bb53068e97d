import ./puzzle { Puzzle }
import ./route { Route }
import ./solver
import ./stamps { Targets }

pub const last_number = 999

pub type LineNumber = Int where 1 <= it <= last_number

// The light that a line is seen in. The colors are in style.css.
pub type Sky = frost | noon | canyon | dawn | dusk | night

// One of the railway's lines, which is a puzzle and its setting.
pub data Line { number: LineNumber, name: Text, sky: Sky, puzzle: Puzzle }

pub fn Line.start(self) -> Route { Route.begin(@puzzle) else panic("the opening doesn't fit") }

pub fn Line.targets(self) -> Targets {
  lengths = solver.descents(@start()).map(descent => descent.words.size)
  Targets {
    fewest_words: lengths.min() else panic("there's no way down"),
    passengers: @puzzle.cliff.ledges.count(ledge => ledge.has_passenger),
  }
}
