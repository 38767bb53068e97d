// A puzzle that's being made. It grows as a tree of slopes, with a ledge put under the end of each.
import random { Rng }
import ../cliff { Cliff, Ledge, Spot }
import ../puzzle { Puzzle }
import ../slope { Cars, Slope }
import ../spelling
import ./dictionary { Dictionary }

// The first slope is the opening. `words` has every slope's word, and others that lead nowhere.
pub data Draft { cars: Cars, cliff: Cliff, slopes: List<Slope> = [], words: List<Text> = [] }

pub fn Draft.puzzle(self) -> Puzzle {
  Puzzle {
    cars: @cars,
    summit_column: @slopes[0].spots[0].column,
    opening: @words[0],
    words: @words[1..].sorted(),
    cliff: Cliff { ..@cliff, ledges: @cliff.ledges.sorted_by(ledge => ledge.depth) },
  }
}

pub fn Draft.is_in_valley(self, slope: Slope) -> Bool { slope.end().depth == @cliff.valley_depth }

pub fn Draft.add(edit self, slope: Slope) {
  @words.push(slope.word)
  @slopes.push(slope)
  @add_ledge_under(slope)
}

// Adds a word and a rock in its way, if there's room for one. A ledge behind makes it tempting.
pub fn Draft.add_blocked(edit self, slope: Slope) {
  incline = slope.spots[slope.start_cars..slope.word.size - slope.end_cars + 1]
  rock = incline.first_where(spot => @has_room_for_rock(spot)) else return
  @words.push(slope.word)
  @cliff.rocks.push(rock)
  if @has_room_for(slope) { @add_ledge_under(slope) }
}

fn Draft.add_ledge_under(edit self, slope: Slope) {
  ledge = @ledge_under(slope)
  if not @is_in_valley(slope) and not @cliff.ledges.has(ledge) { @cliff.ledges.push(ledge) }
}

fn Draft.ledge_under(self, slope: Slope) -> Ledge {
  (inner, outer) = (slope.spots[slope.word.size - slope.end_cars].column, slope.end().column)
  Ledge { depth: slope.end().depth, from: min(inner, outer), to: max(inner, outer) }
}

// Picks a new word that could leave the end of this slope.
pub fn Draft.branch_from(self, slope: Slope, dictionary: Dictionary, edit rng: Rng) -> Slope? {
  for word in rng.sample(dictionary.followers(slope.word), 16) {
    next = slope.then(word, @cars)
    if @has_room_for(next) and @can_list(word) { return next }
  }

  none
}

// A list is dull if its words share a stem, or if too many begin alike.
pub fn Draft.can_list(self, word: Str) -> Bool {
  @words.count(other => other[0] == word[0]) < 4 + 2 * @cars
    and not @words.any(
      other => other.first_bytes(5) == word.first_bytes(5) or @overlap_too_far(word, other)
    )
}

// No two listed words match in more letters than the train has cars, as WINTER and RETURN would for
// two cars. So "exactly as many letters" is true however a player reads it.
fn Draft.overlap_too_far(self, a: Str, b: Str) -> Bool {
  spelling.follows(a, b, @cars + 1) or spelling.follows(b, a, @cars + 1)
}

fn Draft.has_room_for(self, slope: Slope) -> Bool {
  if slope.spots.any(spot => not spot.is_on_cliff()) { return false }
  if @is_in_valley(slope) { return true }
  ledge = @ledge_under(slope)
  ledge.depth <= @cliff.valley_depth - 3
    and @cliff.ledges.all(other => other == ledge or are_apart(other, ledge))
    and not @cliff.rocks.any(rock => crowds(rock, ledge))
}

fn are_apart(a: Ledge, b: Ledge) -> Bool {
  across = max(a.from - b.to, b.from - a.to)
  max(across, 0) + (a.depth - b.depth).abs() >= 3 or across >= 2
}

// A rock is drawn bigger than its spot, and the train needs headroom, so rocks keep their distance.
pub fn Draft.has_room_for_rock(self, rock: Spot) -> Bool {
  rock.is_on_cliff()
    and 2 < rock.depth < @cliff.valley_depth - 1
    and @slopes.all(slope => is_clear_of(rock, slope))
    and @cliff.rocks.all(
      other => other.column != rock.column or (other.depth - rock.depth).abs() > 2
    )
    and not @cliff.ledges.any(ledge => crowds(rock, ledge))
}

fn crowds(rock: Spot, ledge: Ledge) -> Bool {
  across = max(ledge.from - rock.column, rock.column - ledge.to)
  below = rock.depth - ledge.depth
  (across <= 0 and -2 <= below <= 3) or (across == 1 and -1 <= below <= 1)
}

pub fn is_clear_of(rock: Spot, slope: Slope) -> Bool {
  not slope.spots.any(spot => spot.column == rock.column and -3 <= rock.depth - spot.depth <= 1)
}
