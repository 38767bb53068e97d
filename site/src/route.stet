// The track that has been laid so far. No other file can make or change a Route, so all the track
// on the page keeps the claims below.
import ./cliff { Cliff, Ledge, Siding, Spot }
import ./move { Move, Shunt }
import ./puzzle { Puzzle }
import ./slope { Cars, Obstacle, Slope }
import ./spelling

pub type Refusal =
  | arrived
  | cannot_shunt
  | unlisted
  | used
  | wrong_letters
  | too_many_letters
  | blocked(Obstacle)

pub type Route { pub readonly puzzle: Puzzle, pub readonly slopes: List<Slope> }
  claim @slopes.size >= 1
  // Track never crosses rock, and the train only reverses with a ledge under every car.
  claim every slope in @slopes { slope.is_sound(@puzzle.cliff) }
  claim every slope in @slopes { is_unbroken(slope) and ends_level(slope) }
  claim every slope in @slopes { slope.word.size <= cliff.columns }
  // Each word starts with exactly as many reversed letters as the train has cars.
  claim every i in 1..@slopes.size { backs_out_of(@slopes[i], @slopes[i - 1]) }
  // The track begins with the puzzle's opening, and each later word runs on from the one before.
  claim opens(@slopes[0], @puzzle)
  claim every i in 1..@slopes.size { runs_on(@slopes[i], @slopes[i - 1]) }
  // The train changes only as it leaves a yard, by taking the spare car or filling the empty
  // siding.
  claim every i in 1..@slopes.size { shunts_fairly(@slopes[i], @slopes[i - 1], @puzzle.cliff) }
  // Every word takes the train lower, so it never stops on the same ledge twice.
  claim every i in 0..@slopes.size {
    every j in 0..i { @slopes[j].end().depth < @slopes[i].end().depth }
  }
  // Every word after the opening comes from the list, and none is used twice.
  claim every i in 1..@slopes.size { @puzzle.words.has(@slopes[i].word) }
  claim every i in 0..@slopes.size {
    every j in 0..i { @slopes[i].word != @slopes[j].word }
  }

spec fn opens(slope: Slope, puzzle: Puzzle) -> Bool {
  slope.word == puzzle.opening
    and slope.runs_from(
      Spot { column: puzzle.summit_column, depth: 0 },
      :right,
      puzzle.cars,
      puzzle.cars,
    )
}

spec fn runs_on(next: Slope, previous: Slope) -> Bool {
  next.runs_from(previous.end(), next.heading, previous.end_cars, next.end_cars)
}

spec fn shunts_fairly(next: Slope, previous: Slope, ground: Cliff) -> Bool {
  next.end_cars == previous.end_cars
    or (next.end_cars == previous.end_cars + 1 and ground.siding_at(previous.end()) == :spare)
    or (next.end_cars == previous.end_cars - 1 and ground.siding_at(previous.end()) == :empty)
}

// Track has no gaps by which to jump over a rock, and never climbs.
spec fn is_unbroken(slope: Slope) -> Bool {
  every i in 1..slope.spots.size {
    slope.spots[i].column == slope.spots[i - 1].column + slope.heading.step
      and 0 <= slope.spots[i].depth - slope.spots[i - 1].depth <= 1
  }
}

spec fn ends_level(slope: Slope) -> Bool {
  every i, spot in slope.spots {
    i < slope.spots.size - slope.end_cars or spot.depth == slope.end().depth
  }
}

// The word begins with a reversed letter for each car, and the letter after those doesn't match.
spec fn reverses_exactly(word: Str, previous: Str, cars: Cars) -> Bool {
  word.size >= cars
    and previous.size >= cars
    and every car in 0..cars { word[car] == previous[previous.size - 1 - car] }
    and (word.size == cars
      or previous.size == cars
      or word[cars] != previous[previous.size - 1 - cars])
}

// The letters that the train stopped on begin the next word, in the same spots, the other way.
spec fn backs_out_of(next: Slope, previous: Slope) -> Bool {
  next.heading != previous.heading
    and next.start_cars == previous.end_cars
    and reverses_exactly(next.word, previous.word, previous.end_cars)
    and every car in 0..previous.end_cars {
      next.spots[car] == previous.spots[previous.word.size - 1 - car]
    }
}

// This is none if the opening word doesn't fit its own cliff.
pub fn Route.begin(puzzle: Puzzle) -> Route? {
  claim (result is not none) == puzzle.opening_slope().is_sound(puzzle.cliff)
  claim if result is some(route) {
    identical(route.puzzle, puzzle) and route.slopes.size == 1 and opens(route.slopes[0], puzzle)
  }

  opening = puzzle.opening_slope()
  if opening.obstacle(puzzle.cliff) is not none { return none }
  Route { puzzle, slopes: [opening] }
}

pub fn Route.last(self) -> read Slope {
  claim @slopes.last() == result

  @slopes[@slopes.size - 1]
}

// The train's length at the end of the track.
pub fn Route.cars(self) -> Cars { @last().end_cars }

// What the lever at the end of the track is for. Away from a yard, there's no lever.
pub fn Route.lever(self) -> Shunt? {
  // A train is never at the same yard twice, so it finds each siding as it first was.
  match try @puzzle.cliff.siding_at(@last().end()) {
    :spare => :couple
    :empty => :leave
  }
}

// Whether the lever can be set this way, where none is off.
pub fn Route.allows(self, shunt: Shunt?) -> Bool {
  spec siding = @puzzle.cliff.siding_at(@last().end())
  claim result == match shunt {
    none => true
    some(:couple) => siding == :spare and @cars() < 3
    some(:leave) => siding == :empty and @cars() > 1
  }

  chosen = shunt else return true
  @lever() == chosen and Cars.of(@cars() + chosen.change) is not none
}

// Whether there's a lever here that can be put on.
pub fn Route.can_shunt(self) -> Bool { @lever() is some(shunt) and @allows(shunt) }

// The ways that the lever can be set here: off, and then on if the train can shunt.
pub fn Route.lever_settings(self) -> List<Shunt?> {
  claim every shunt: Shunt? { result.has(shunt) == @allows(shunt) }

  if @can_shunt() { [none, @lever()] } else { [none] }
}

pub fn Route.cars_after(self, shunt: Shunt?) -> Cars {
  require @allows(shunt)

  @cars() + (shunt?.change else 0)
}

// Each ledge's siding, once the train has run the slope at index `leg`.
pub fn Route.sidings_after(self, leg: Int) -> List<Siding?> {
  require 0 <= leg < @slopes.size
  claim result.size == @puzzle.cliff.ledges.size

  // No car is made or lost.
  claim @slopes[leg].end_cars + result.count(siding => siding == :spare)
    == @puzzle.cars + @puzzle.cliff.ledges.count(ledge => ledge.siding == :spare)

  var sidings = @puzzle.cliff.ledges.map(ledge => ledge.siding)
  for i in 0..leg {
    invariant @slopes[i].end_cars + sidings.count(siding => siding == :spare)
      == @puzzle.cars + @puzzle.cliff.ledges.count(ledge => ledge.siding == :spare)
    invariant every j, ledge in @puzzle.cliff.ledges {
      if ledge.depth >= @slopes[i].end().depth { sidings[j] == ledge.siding }
    }

    shunt = @slopes[i + 1].shunt() else continue
    yard = @puzzle.cliff.yard_at(@slopes[i].end()) else panic("a shunt starts from a yard")
    sidings[yard] = if shunt == :couple { :empty } else { :spare }
  }

  sidings
}

pub fn Route.has_arrived(self) -> Bool {
  claim result == any slope in @slopes { slope.end().depth >= @puzzle.cliff.valley_depth }

  @last().end().depth == @puzzle.cliff.valley_depth
}

// The moves that the player has made, which leaves out the opening.
pub fn Route.moves(self) -> List<Move> {
  claim result.size == @slopes.size - 1
  claim every i, move in result { @slopes[i + 1].is_laid_by(move.word, move.shunt) }

  @slopes[1..].map(slope => Move { word: slope.word, shunt: slope.shunt() })
}

pub fn Route.has_used(self, word: Str) -> Bool { @slopes.any(slope => slope.word == word) }

// How the player is told that the next word has to begin. Only an ASCII letter is a single byte.
pub fn Route.next_letters(self) -> Text {
  spec ending = @last().word
  spec is_ascii = every letter in ending.bytes { letter < 128 }
  claim if is_ascii {
    result.size == @cars()
      and every car in 0..@cars() { result[car] == ending[ending.size - 1 - car] }
  }

  // The prompt never steers anyone away from a word that would be accepted.
  claim if is_ascii {
    every move: Move {
      if @can_leave_on(move.word, move.shunt) { move.word.starts_with(result) }
    }
  }

  spelling.reversed_ending(@last().word, @cars())
}

// Where this word would lie if it were laid next, whether or not it may be.
pub fn Route.survey(self, word: Str, shunt: Shunt?) -> Slope {
  require @allows(shunt)
  claim result.is_laid_by(word, shunt) and result.heading != @last().heading
  claim runs_on(result, @last())

  @last().then(word, @cars_after(shunt))
}

// These four say when a word can leave the end of the track. They're written without the code that
// `refusal` uses, so that a slip in that can't hide here too.
spec fn Route.can_spell(self, word: Str) -> Bool {
  @puzzle.words.has(word)
    and every slope in @slopes { slope.word != word }
    and reverses_exactly(word, @last().word, @cars())
}

pub spec fn Route.has_room_for(self, next: Slope) -> Bool {
  next.heading != @last().heading
    and runs_on(next, @last())
    and shunts_fairly(next, @last(), @puzzle.cliff)
    and next.is_sound(@puzzle.cliff)
}

pub spec fn Route.can_add(self, next: Slope) -> Bool {
  @last().end().depth < @puzzle.cliff.valley_depth and @can_spell(next.word) and @has_room_for(next)
}

pub spec fn Route.can_leave_on(self, word: Str, shunt: Shunt?) -> Bool {
  any next: Slope { next.is_laid_by(word, shunt) and @can_add(next) }
}

pub fn Route.refusal(self, word: Str, shunt: Shunt? = none) -> Refusal? {
  claim (result is none) == @can_leave_on(word, shunt)

  if @has_arrived() { return :arrived }
  if not @allows(shunt) { return :cannot_shunt }
  if not @puzzle.words.has(word) { return :unlisted }
  if @has_used(word) { return :used }
  if spelling.mismatch(word, @last().word, @cars()) is some(mismatch) {
    return match mismatch {
      :wrong_letters => :wrong_letters
      :too_many_letters => :too_many_letters
    }
  }

  surveyed = @survey(word, shunt)

  // A word can lie in only one place, so if the survey finds no room for it, there's none.
  prove every next: Slope {
    if next.is_laid_by(word, shunt) and @can_add(next) { next == surveyed }
  } by {
    // Both run from the end of the track, with the same heading and the same train.
    slope.has_one_place(next, surveyed, @last().end())
  }

  :blocked(try surveyed.obstacle(@puzzle.cliff))
}

pub fn Route.lay(edit self, word: Str, shunt: Shunt? = none) {
  claim succeeds == old @can_leave_on(word, shunt)
  claim if fails { identical(self, old self) }
  claim if succeeds { @slopes == old @slopes + [old @survey(word, shunt)] }
  claim identical(@puzzle, old @puzzle)

  // The train changes by just the shunt that was chosen.
  claim if succeeds {
    @last().is_laid_by(word, shunt) and @last().start_cars == old @cars()
  }

  if @refusal(word, shunt) is some(refusal) { fail refusal }
  @slopes.push(@survey(word, shunt))
}

// Takes up the last word, unless that's the opening.
pub fn Route.take_up(edit self) {
  claim @slopes == old @slopes[..max(1, @slopes.size - 1)]
  claim identical(@puzzle, old @puzzle)

  if @slopes.size > 1 { @slopes.truncate(@slopes.size - 1) }
}

// Every move that would be accepted, with the lever off and then with it on.
pub fn Route.ways_out(self) -> List<Move> {
  claim every move: Move { result.has(move) == @can_leave_on(move.word, move.shunt) }
  claim result.is_empty() == (@has_arrived() or @is_dead_end())

  @lever_settings().flat_map(shunt => @ways_out_with(shunt))
}

fn Route.ways_out_with(self, shunt: Shunt?) -> List<Move> {
  claim every move: Move {
    result.has(move) == (move.shunt == shunt and @can_leave_on(move.word, shunt))
  }

  @puzzle.words.filter(word => @refusal(word, shunt) is none).map(word => Move { word, shunt })
}

// Whether any word would be accepted with the lever set this way.
pub fn Route.has_way_out(self, shunt: Shunt?) -> Bool {
  claim result == any word in @puzzle.words { @can_leave_on(word, shunt) }

  @puzzle.words.any(word => @refusal(word, shunt) is none)
}

pub fn Route.is_dead_end(self) -> Bool {
  claim result
    == (not @has_arrived() and every move: Move { not @can_leave_on(move.word, move.shunt) })

  // Nobody is told to give up while any word at all would be accepted, with the lever either way.
  claim if result {
    every move: Move { @refusal(move.word, move.shunt) is not none }
  }

  not @has_arrived() and not @lever_settings().any(shunt => @has_way_out(shunt))
}

// Whether some word has its last letter on this ledge, written without `calls_at` or `holds`.
pub spec fn Route.stops_on(self, ledge: Ledge) -> Bool {
  any slope in @slopes {
    slope.end().depth == ledge.depth and ledge.from <= slope.end().column <= ledge.to
  }
}

pub spec fn Route.leaves_nobody(self) -> Bool {
  every ledge in @puzzle.cliff.ledges { not ledge.has_passenger or @stops_on(ledge) }
}

// Whether the train stops on this ledge. Running past it doesn't count.
pub fn Route.calls_at(self, ledge: Ledge) -> Bool {
  claim result == @stops_on(ledge)

  @slopes.any(slope => ledge.holds(slope.end()))
}

pub fn Route.passengers(self) -> Int {
  claim result == @puzzle.cliff.ledges.count(ledge => ledge.has_passenger and @stops_on(ledge))

  // The count is full just when nobody has been left waiting.
  claim (result == @puzzle.cliff.ledges.count(ledge => ledge.has_passenger)) == @leaves_nobody()

  @puzzle.cliff.ledges.count(ledge => ledge.has_passenger and @calls_at(ledge))
}
