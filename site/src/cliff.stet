// The ground that a railway is built on.

// Every cliff is this many letters wide.
pub const columns = 13

// A place for one letter. Columns count from the left, and depths count down from the summit.
pub data Spot { column: Int, depth: Int }

// What a yard's siding holds.
pub type Siding = empty | spare

// A level shelf, which takes in both of its end columns. One that has a siding is a yard, and this
// is the siding as it is before the train comes.
pub data Ledge {
  depth: Int,
  from: Int,
  to: Int,
  has_passenger: Bool = false,
  siding: Siding? = none,
}

pub data Cliff { valley_depth: Int, ledges: List<Ledge>, rocks: List<Spot> }

pub fn Ledge.holds(self, spot: Spot) -> Bool {
  spot.depth == @depth and @from <= spot.column <= @to
}

pub fn Spot.is_on_cliff(self) -> Bool { 0 <= @column < columns }

// Everything under the valley floor is rock too.
pub fn Cliff.is_rock(self, spot: Spot) -> Bool { spot.depth > @valley_depth or @rocks.has(spot) }

// Whether a car can stand here.
pub fn Cliff.is_solid(self, spot: Spot) -> Bool {
  spot.depth == @valley_depth or @ledges.any(ledge => ledge.holds(spot))
}

// Which of the ledges is the yard under this spot.
pub fn Cliff.yard_at(self, spot: Spot) -> Int? {
  claim if result is some(i) { 0 <= i < @ledges.size and is_yard_under(@ledges[i], spot) }
  claim (result is none) == every ledge in @ledges { not is_yard_under(ledge, spot) }

  @ledges.find_where(ledge => ledge.siding is not none and ledge.holds(spot))
}

spec fn is_yard_under(ledge: Ledge, spot: Spot) -> Bool {
  ledge.siding is not none and ledge.depth == spot.depth and ledge.from <= spot.column <= ledge.to
}

pub fn Cliff.siding_at(self, spot: Spot) -> Siding? { @ledges[try @yard_at(spot)].siding }
