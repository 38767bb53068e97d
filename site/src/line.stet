import unicode
import ./puzzle { Puzzle }
import ./route { Route }
import ./solver
import ./stamps { Stamp, Targets }

pub const last_number = 1099

pub type LineNumber = Int where 1 <= it <= last_number

// A line's number as someone types it, which is just digits with any spaces around them.
pub fn parse_number(typed: Str) -> LineNumber? {
  LineNumber.of(try unicode.trim(typed).parse_digits(10))
}

test "every line's number can be typed, and no other" {
  for number in -10..=1200 {
    expect parse_number(" {number}\u{a0}") == if 1 <= number <= 1099 { some(number) } else { none }
  }

  for typed in ["4.0", "+4", "4 4", "1e2", "4a", " ", "18446744073709551620"] {
    expect parse_number(typed) is none
  }
}

// The light that a line is seen in. The colors are in style.css.
pub type Sky = frost | noon | canyon | dawn | dusk | night

// One of the railway's lines, which is a puzzle and its setting.
pub data Line { number: LineNumber, name: Text, sky: Sky, puzzle: Puzzle }

pub fn Line.start(self) -> Route {
  claim result.puzzle == @puzzle and result.slopes.size == 1
  claim every other: Route {
    if other.puzzle == @puzzle { solver.continues(other, result) }
  }

  Route.begin(@puzzle) else panic("the opening doesn't fit")
}

pub spec fn Line.is_solved_by(self, route: Route) -> Bool {
  route.puzzle == @puzzle and route.has_arrived()
}

// What each stamp is for, in the player's terms, without the solver or the targets.
pub spec fn Line.rewards(self, route: Route, stamp: Stamp) -> Bool {
  @is_solved_by(route) and match stamp {
    :arrived => true
    :express => every other: Route {
      if @is_solved_by(other) { route.slopes.size <= other.slopes.size }
    }
    :all_aboard => route.leaves_nobody()
  }
}

// Some way down has just the Express stamp's number of words, and none has fewer.
pub spec fn Line.has_targets(self, targets: Targets) -> Bool {
  any route: Route {
    @is_solved_by(route) and route.slopes.size - 1 == targets.fewest_words
  }
    and every route: Route {
      if @is_solved_by(route) { route.slopes.size - 1 >= targets.fewest_words }
    }
    and targets.passengers == @puzzle.cliff.ledges.count(ledge => ledge.has_passenger)
}

pub fn Line.targets(self) -> Targets {
  claim @has_targets(result)

  lengths = solver.descents(@start()).map(descent => descent.moves.size)
  Targets {
    fewest_words: lengths.min() else panic("there's no way down"),
    passengers: @puzzle.cliff.ledges.count(ledge => ledge.has_passenger),
  }
}
