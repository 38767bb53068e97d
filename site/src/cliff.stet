// The ground that a railway is built on.

// Every cliff is this many letters wide.
pub const columns = 13

// A place for one letter. Columns count from the left, and depths count down from the summit.
pub data Spot { column: Int, depth: Int }

// A level shelf, which takes in both of its end columns.
pub data Ledge { depth: Int, from: Int, to: Int, has_passenger: Bool = false }

pub data Cliff { valley_depth: Int, ledges: List<Ledge>, rocks: List<Spot> }

pub fn Ledge.holds(self, spot: Spot) -> Bool {
  spot.depth == @depth and @from <= spot.column <= @to
}

pub fn Spot.is_on_cliff(self) -> Bool { 0 <= @column < columns }

// Everything under the valley floor is rock too.
pub fn Cliff.is_rock(self, spot: Spot) -> Bool { spot.depth > @valley_depth or @rocks.has(spot) }

// Whether a car can stand here.
pub fn Cliff.is_solid(self, spot: Spot) -> Bool {
  spot.depth == @valley_depth or @ledges.any(ledge => ledge.holds(spot))
}
