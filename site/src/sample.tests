// A small puzzle that was worked out by hand, for the tests of the rules.
//
// WINTER ends on ledge A. From there REWARD reaches B, REINDEER reaches C, and RELAY reaches D,
// which nothing leaves. DRIFTING goes from B to the valley. So does DRIVER, to E, and then RELAY.
import ./cliff { Cliff, Ledge, Spot }
import ./move { Move }
import ./puzzle { Puzzle }
import ./route { Route }

pub fn sample_puzzle() -> Puzzle {
  ledges: List<Ledge> = [
    Ledge { depth: 3, from: 8, to: 9 },                       // A
    Ledge { depth: 6, from: 4, to: 5 },                       // B
    Ledge { depth: 8, from: 2, to: 3 },                       // C
    Ledge { depth: 5, from: 5, to: 6 },                       // D
    Ledge { depth: 9, from: 8, to: 9, has_passenger: true },  // E
  ]
  Puzzle {
    cars: 2,
    summit_column: 4,
    opening: "WINTER",
    words: ["DRIFTING", "DRIVER", "ERRAND", "REGULAR", "REINDEER", "RELAY", "REWARD", "YACHT"],
    cliff: Cliff { valley_depth: 11, ledges, rocks: [Spot { column: 4, depth: 9 }] },
  }
}

// The track after these moves, which are written as in "+REPORTER RETIRED".
pub fn route_on(puzzle: Puzzle, moves: Str) -> Route {
  var route = Route.begin(puzzle) else panic("the opening doesn't fit")
  for written in moves.words() {
    Move { word, shunt } = Move.read(written)
    route.lay(word, shunt: shunt)
  }

  route
}

pub fn sample_route(moves: Str) -> Route { route_on(sample_puzzle(), moves) }

pub fn written(moves: [Move]) -> Text { moves.map(move => move.written()).join(" ") }
