import ./cliff { Cliff, Ledge, Spot }
import ./line { Line }
import ./puzzle { Puzzle }

// The first line was laid out by hand, so that a few words show every rule.
pub fn winter_halt() -> Line {
  ledges: List<Ledge> = [
    Ledge { depth: 3, from: 8, to: 9 },
    Ledge { depth: 6, from: 4, to: 5 },
    Ledge { depth: 9, from: 1, to: 2 },
    Ledge { depth: 9, from: 8, to: 9, has_passenger: true },
    Ledge { depth: 11, from: 10, to: 11 },
    Ledge { depth: 11, from: 5, to: 6, has_passenger: true },
  ]
  rocks =
    [(3, 8), (1, 4), (11, 4), (0, 13), (12, 9)].map(((column, depth)) => Spot { column, depth })
  words =
    "DREDGE DRIFTING DRIVER EGGSHELL GNOCCHI GNOME RECIPE RELAY RESERVOIR REWARD YACHT YAWNING"
  puzzle = Puzzle {
    cars: 2,
    summit_column: 4,
    opening: "WINTER",
    words: words.words().list().map(word => Text(word)),
    cliff: Cliff { valley_depth: 15, ledges, rocks },
  }

  Line { number: 1, name: "Winter Halt", sky: :frost, puzzle }
}
