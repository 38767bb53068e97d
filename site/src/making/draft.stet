// A puzzle that's being made. It grows as a tree of slopes, with a ledge put under the end of each.
import random { Rng }
import ../cliff { Cliff, Ledge, Spot }
import ../puzzle { Puzzle }
import ../slope { Cars, Slope }
import ../spelling
import ./dictionary { Dictionary }

const most_yards = 3

// The first slope is the opening. `words` has every slope's word, and others that lead nowhere.
pub data Draft {
  cars: Cars,
  cliff: Cliff,
  has_yards: Bool = false,
  slopes: List<Slope> = [],
  words: List<Text> = [],
}

pub fn Draft.puzzle(self) -> Puzzle {
  Puzzle {
    cars: @cars,
    summit_column: @slopes[0].spots[0].column,
    opening: @words[0],
    words: @words[1..].sorted(),
    cliff: Cliff { ..@cliff, ledges: @cliff.ledges.sorted_by(ledge => ledge.depth) },
  }
}

pub fn Draft.is_in_valley(self, slope: Slope) -> Bool { slope.end().depth == @cliff.valley_depth }

pub fn Draft.add(edit self, slope: Slope) {
  @words.push(slope.word)
  @slopes.push(slope)
  @add_ledge_under(slope)
  if slope.shunt() is some(shunt) {
    yard = @ledge_at(slope.spots[0]) else panic("a shunt has to start from a ledge")
    @cliff.ledges[yard].siding = if shunt == :couple { :spare } else { :empty }
  }
}

fn Draft.ledge_at(self, spot: Spot) -> Int? { @cliff.ledges.find_where(ledge => ledge.holds(spot)) }

// Adds a word and a rock in its way, if there's room for one. A ledge behind makes it tempting.
pub fn Draft.add_blocked(edit self, slope: Slope) {
  incline = slope.spots[slope.start_cars..slope.word.size - slope.end_cars + 1]
  rock = incline.first_where(spot => @has_room_for_rock(spot)) else return
  @words.push(slope.word)
  @cliff.rocks.push(rock)
  if @has_room_for(slope) { @add_ledge_under(slope) }
}

fn Draft.add_ledge_under(edit self, slope: Slope) {
  ledge = @ledge_under(slope)
  if @is_in_valley(slope) or @cliff.ledges.any(other => covers(other, ledge)) { return }
  @cliff.ledges.push(ledge)
}

// A short train can stop on the ledge that was made for a longer one.
fn covers(wide: Ledge, narrow: Ledge) -> Bool {
  wide.depth == narrow.depth and wide.from <= narrow.from and narrow.to <= wide.to
}

fn Draft.ledge_under(self, slope: Slope) -> Ledge {
  (inner, outer) = (slope.spots[slope.word.size - slope.end_cars].column, slope.end().column)
  Ledge { depth: slope.end().depth, from: min(inner, outer), to: max(inner, outer) }
}

// Picks a new word that could leave the end of this slope.
pub fn Draft.branch_from(self, slope: Slope, dictionary: Dictionary, edit rng: Rng) -> Slope? {
  // The first branch is no shunt, so that the lever is never forced on the first word.
  cars = if @has_yards and @slopes.size > 1 and rng.chance(0.5) {
    rng.choice(@shunted_trains(slope)) else slope.end_cars
  } else {
    slope.end_cars
  }

  for word in rng.sample(dictionary.followers(slope.word, slope.end_cars, cars), 16) {
    next = slope.then(word, cars)
    if @has_room_for(next)
        and @can_list(word)
        and spelling.follows_exactly(word, slope.word, slope.end_cars) {
      return next
    }
  }

  none
}

// The lengths that a shunt could give the train, if this slope ends at a yard or at room for one.
fn Draft.shunted_trains(self, slope: Slope) -> List<Cars> {
  ledge = @cliff.ledges[@ledge_at(slope.end()) else return []]
  changes: List<Int> = match ledge.siding {
    some(:spare) => [1]
    some(:empty) => [-1]
    none => if @has_room_for_yard(ledge) { [1, -1] } else { [] }
  }

  changes.filter_map(change => Cars.of(slope.end_cars + change))
}

pub fn Draft.yards(self) -> Int { @cliff.ledges.count(ledge => ledge.siding is not none) }

fn Draft.has_room_for_yard(self, ledge: Ledge) -> Bool {
  yard = Ledge { ..ledge, siding: :empty }
  yard.depth >= 4
    and @yards() < most_yards
    and not @cliff.ledges.any(other => overhangs_siding(other, yard))
    and not @cliff.rocks.any(rock => is_at_siding(rock, yard))
    and not @slopes.any(slope => crosses_siding(slope, yard))
}

// A siding is drawn above the middle of its yard, higher than the train's roof.
fn is_at_siding(spot: Spot, ledge: Ledge) -> Bool {
  ledge.siding is not none
    and (2 * spot.column - ledge.from - ledge.to).abs() <= 2
    and 2 <= ledge.depth - spot.depth <= 7
}

pub fn crosses_siding(slope: Slope, ledge: Ledge) -> Bool {
  ledge.siding is not none and slope.spots.any(spot => is_at_siding(spot, ledge))
}

// A buffer and a passenger can take up a column beyond either end of a ledge.
fn overhangs_siding(upper: Ledge, ledge: Ledge) -> Bool {
  ledge.siding is not none and any column in upper.from - 1..=upper.to + 1 {
    is_at_siding(Spot { column, depth: upper.depth }, ledge)
  }
}

// A list is dull if its words share a stem, or if too many begin alike.
pub fn Draft.can_list(self, word: Str) -> Bool {
  @words.count(other => other[0] == word[0]) < 4 + 2 * @cars
    and not @words.any(
      other => other.first_bytes(5) == word.first_bytes(5) or @overlap_too_far(word, other)
    )
}

// Without yards, no two listed words match in more letters than the train has cars, as WINTER and
// RETURN would for two cars. With them, such a pair is there for a longer train.
fn Draft.overlap_too_far(self, a: Str, b: Str) -> Bool {
  not @has_yards and (spelling.follows(a, b, @cars + 1) or spelling.follows(b, a, @cars + 1))
}

fn Draft.has_room_for(self, slope: Slope) -> Bool {
  if slope.spots.any(spot => not spot.is_on_cliff()) { return false }
  if @cliff.ledges.any(yard => crosses_siding(slope, yard)) { return false }
  if @is_in_valley(slope) { return true }
  ledge = @ledge_under(slope)
  ledge.depth <= @cliff.valley_depth - 3
    and @cliff.ledges.all(other => covers(other, ledge) or @are_apart(other, ledge))
    and not @cliff.ledges.any(yard => overhangs_siding(ledge, yard))
    and not @cliff.rocks.any(rock => crowds(rock, ledge))
}

fn Draft.are_apart(self, a: Ledge, b: Ledge) -> Bool {
  (across, down) = (max(a.from - b.to, b.from - a.to), (a.depth - b.depth).abs())

  // With yards, a ledge that's one across and two down can have its buffer in a passenger's way.
  across >= 2 or down >= 3 or (across == 1 and down == 2 and not @has_yards)
}

// A rock is drawn bigger than its spot, and the train needs headroom, so rocks keep their distance.
pub fn Draft.has_room_for_rock(self, rock: Spot) -> Bool {
  rock.is_on_cliff()
    and 2 < rock.depth < @cliff.valley_depth - 1
    and @slopes.all(slope => is_clear_of(rock, slope))
    and @cliff.rocks.all(
      other => other.column != rock.column or (other.depth - rock.depth).abs() > 2
    )
    and not @cliff.ledges.any(ledge => crowds(rock, ledge) or is_at_siding(rock, ledge))
}

fn crowds(rock: Spot, ledge: Ledge) -> Bool {
  across = max(ledge.from - rock.column, rock.column - ledge.to)
  below = rock.depth - ledge.depth
  (across <= 0 and -2 <= below <= 3) or (across == 1 and -1 <= below <= 1)
}

pub fn is_clear_of(rock: Spot, slope: Slope) -> Bool {
  not slope.spots.any(spot => spot.column == rock.column and -3 <= rock.depth - spot.depth <= 1)
}
