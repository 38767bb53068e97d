// The rules once more, as a slow player would follow them with a pencil. Other tests take their
// answers from here, so it reads a puzzle's fields and calls none of the game's functions.
import ./cliff { Ledge, Spot }
import ./puzzle { Puzzle }

// Where a player stands after laying `words`. `legs` has the spots of the opening and of each word,
// and `trains` has the cars at the end of each. `spares` are the yards that then have a car.
pub data Place { words: List<Text>, legs: List<List<Spot>>, trains: List<Int>, spares: List<Ledge> }

// Every place that can be reached. Each comes before those that go on from it.
pub fn places(puzzle: Puzzle) -> List<Place> {
  summit = Spot { column: puzzle.summit_column, depth: 0 }
  places_from(puzzle, Place {
    words: [],
    legs: [walk(summit, 1, puzzle.opening.size, puzzle.cars, puzzle.cars)],
    trains: [puzzle.cars],
    spares: puzzle.cliff.ledges.filter(ledge => ledge.siding == :spare),
  })
}

pub fn ways_down(puzzle: Puzzle) -> List<Place> {
  places(puzzle).filter(place => place.is_in_valley(puzzle))
}

fn places_from(puzzle: Puzzle, place: Place) -> List<Place> {
  var found: List<Place> = [place]
  for gain in place.gains(puzzle) {
    var spares = place.spares
    if gain == 1 { spares.retain(yard => place.yard(puzzle) != yard) }
    if gain == -1 {
      spares.push(place.yard(puzzle) else panic("there's no yard"))
    }

    for word in place.ways_out(puzzle, gain: gain) {
      legs = place.legs + [place.next_leg(word.size, gain: gain)]
      trains = place.trains + [place.cars() + gain]
      found.append(places_from(puzzle, Place { words: place.words + [word], legs, trains, spares }))
    }
  }

  found
}

// A step is level if both of its letters are under the train, before it leaves or after it stops.
fn walk(start: Spot, across: Int, length: Int, leaving: Int, stopping: Int) -> List<Spot> {
  var leg: List<Spot> = [start], spot = start
  for letter in 1..length {
    spot.column += across
    if letter >= leaving and letter <= length - stopping { spot.depth += 1 }
    leg.push(spot)
  }

  leg
}

pub fn Place.end(self) -> Spot { @legs.last()?.last() else panic("there's no track") }

pub fn Place.cars(self) -> Int { @trains[@trains.size - 1] }

pub fn Place.yard(self, puzzle: Puzzle) -> Ledge? {
  puzzle.cliff.ledges.first_where(ledge => ledge.siding is not none and is_on(@end(), ledge))
}

// The cars that the train can gain as it leaves: none with the lever off, and 1 or -1 with it on.
pub fn Place.gains(self, puzzle: Puzzle) -> List<Int> {
  yard = @yard(puzzle) else return [0]
  gain = if @spares.has(yard) { 1 } else { -1 }
  if 1 <= @cars() + gain <= 3 { [0, gain] } else { [0] }
}

// The words, with + before one that couples a car, and - before one that leaves one.
pub fn Place.moves(self) -> Text {
  List
    .filled_by(@words.size, i => ["-", "", "+"][@trains[i + 1] - @trains[i] + 1] + @words[i])
    .join(" ")
}

pub fn Place.next_leg(self, length: Int, gain: Int = 0) -> List<Spot> {
  walk(@end(), if @legs.size % 2 == 0 { 1 } else { -1 }, length, @cars(), @cars() + gain)
}

pub fn is_on(spot: Spot, ledge: Ledge) -> Bool {
  spot.depth == ledge.depth and spot.column >= ledge.from and spot.column <= ledge.to
}

pub fn Place.fits(self, puzzle: Puzzle, length: Int, gain: Int = 0) -> Bool {
  (leg, face) = (@next_leg(length, gain: gain), puzzle.cliff)
  length >= @cars() + (@cars() + gain)
    and leg.all(spot => 0 <= spot.column <= 12 and spot.depth <= face.valley_depth)
    and not leg.any(spot => face.rocks.has(spot))
    and leg.last_items(@cars() + gain)
      .all(spot => spot.depth == face.valley_depth or face.ledges.any(ledge => is_on(spot, ledge)))
}

pub fn Place.next_letters(self, puzzle: Puzzle) -> Text {
  word = @words.last() else puzzle.opening
  var letters = ""
  for back in 1..=@cars() { letters.push(word[word.size - back]) }
  letters
}

// The unused words that begin with the right letters and not the next too, whether or not they fit.
pub fn Place.matches(self, puzzle: Puzzle) -> List<Text> {
  letters = @next_letters(puzzle)
  last = @words.last() else puzzle.opening
  puzzle.words
    .filter(word => word.starts_with(letters) and word != puzzle.opening and not @words.has(word))
    .filter(word => word.bytes.get(letters.size) != last[last.size - 1 - letters.size])
}

pub fn Place.ways_out(self, puzzle: Puzzle, gain: Int = 0) -> List<Text> {
  @matches(puzzle).filter(word => @fits(puzzle, word.size, gain: gain))
}

pub fn Place.is_in_valley(self, puzzle: Puzzle) -> Bool {
  @end().depth == puzzle.cliff.valley_depth
}

pub fn Place.is_dead_end(self, puzzle: Puzzle) -> Bool {
  not @is_in_valley(puzzle) and @gains(puzzle).all(gain => @ways_out(puzzle, gain: gain).is_empty())
}

pub fn Place.passengers(self, puzzle: Puzzle) -> Int {
  puzzle.cliff.ledges.count(
    ledge => ledge.has_passenger and @legs.any(leg => is_on(leg[leg.size - 1], ledge))
  )
}

// The lengths that should be marked on the cliff.
pub fn Place.lengths_that_fit(self, puzzle: Puzzle, gain: Int = 0) -> List<Int> {
  List
    .filled_by(14, length => length)
    .filter(
      length => @fits(puzzle, length, gain: gain) and puzzle.words.any(word => word.size >= length)
    )
}
