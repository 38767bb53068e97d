import ./cliff { Cliff, Ledge, Spot }
import ./line { Line }
import ./puzzle { Puzzle }

pub const shunters_number = 1000

// The first line with yards was laid out by hand.
pub fn shunters_drop() -> Line {
  Line { number: shunters_number, name: "Shunter's Drop", sky: :noon, puzzle: shunters_puzzle() }
}

pub fn shunters_puzzle() -> Puzzle {
  ledges: List<Ledge> = [
    Ledge { depth: 4, from: 8, to: 9, siding: :spare },
    Ledge { depth: 8, from: 2, to: 4, siding: :spare },
    Ledge { depth: 10, from: 6, to: 8, has_passenger: true },
    Ledge { depth: 13, from: 1, to: 3, has_passenger: true },
    Ledge { depth: 13, from: 9, to: 11, siding: :empty },
  ]
  rocks = [(1, 4), (12, 5), (11, 9), (12, 15)].map(((column, depth)) => Spot { column, depth })
  words = """
    DEEPEN DELEGATES DERAILED DETERMINES RECEIVER RELIEVED REPEATED REPORTER REST RETALIATES RETIRED
    REVELER SENSATION SENSIBLE
    """
  Puzzle {
    cars: 2,
    summit_column: 3,
    opening: "SHUNTER",
    words: words.words().list().map(word => Text(word)),
    cliff: Cliff { valley_depth: 17, ledges, rocks },
  }
}
