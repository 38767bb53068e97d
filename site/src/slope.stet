// How one word becomes track, and whether the cliff has room for it.
//
// A word begins level, under the standing train, and ends level, where the train will stop. In
// between it drops a step at each letter. The next word begins on those same last letters, so for
// two cars WINTER and REWARD lie like this:
//
//     W I
//         N
//           T
//             E R
//           W
//         A
//     D R
//
// The two level ends differ in length if the train gains or loses a car on the way.
import ./cliff { Cliff, Spot }
import ./move { Shunt }

// The engine counts as a car.
pub type Cars = Int where 1 <= it <= 3

pub table Heading | step: Int {
  left            | -1
  right           | 1
}

pub fn Heading.opposite(self) -> Heading {
  if self == :left { :right } else { :left }
}

// Each letter of the word has a spot. The train has `start_cars` as it sets off, and stops with
// `end_cars`.
pub data Slope { word: Text, heading: Heading, start_cars: Cars, end_cars: Cars, spots: List<Spot> }
  where spots.size == word.size

pub type Obstacle = too_short | rock(Spot) | edge(Spot) | no_ledge(Spot)

pub fn Slope.new(
  word: Str,
  start: Spot,
  heading: Heading,
  start_cars: Cars,
  end_cars: Cars,
) -> Slope {
  claim result.word == word and result.runs_from(start, heading, start_cars, end_cars)

  spots = List.filled_by(word.size, i => Spot {
    column: start.column + heading.step * i,
    depth: start.depth + drop_at(i, word.size, start_cars, end_cars),
  })

  Slope { word, heading, start_cars, end_cars, spots }
}

// Where each letter of a word belongs, as in the picture above. It's written without `drop_at` and
// `step`, so that a slip in one of those can't hide here too.
pub spec fn Slope.runs_from(
  self,
  start: Spot,
  heading: Heading,
  before: Cars,
  after: Cars,
) -> Bool {
  @heading == heading
    and @start_cars == before
    and @end_cars == after
    and every i, spot in @spots {
      spot.column == if heading == :right { start.column + i } else { start.column - i }
    }
    and every i, spot in @spots {
      if i < before or @spots.size < before + after {
        spot.depth == start.depth
      } else if i < @spots.size - after {
        spot.depth == start.depth + i - before + 1
      } else {
        spot.depth == start.depth + @spots.size - before - after + 1
      }
    }
}

// How far a letter lies below the first letter of its word.
fn drop_at(index: Int, length: Int, start_cars: Cars, end_cars: Cars) -> Int {
  max(0, min(index, length - end_cars) - (start_cars - 1))
}

// The buffer stop, under the last letter.
pub fn Slope.end(self) -> Spot {
  claim @spots.last() == result

  @spots[@spots.size - 1]
}

pub fn Slope.shunt(self) -> Shunt? {
  if @end_cars > @start_cars { :couple } else if @end_cars < @start_cars { :leave } else { none }
}

// Whether this is the track for that word and that setting of the lever.
pub spec fn Slope.is_laid_by(self, word: Str, shunt: Shunt?) -> Bool {
  @word == word and match shunt {
    none => @end_cars == @start_cars
    some(:couple) => @end_cars == @start_cars + 1
    some(:leave) => @end_cars == @start_cars - 1
  }
}

// The slope that a word would make by backing out of this one, to stop with this many cars.
pub fn Slope.then(self, word: Str, end_cars: Cars) -> Slope {
  Slope(word, @end(), @heading.opposite(), @end_cars, end_cars)
}

// The first thing that keeps a train from running down this slope and stopping at its end.
pub fn Slope.obstacle(self, cliff: Cliff) -> Obstacle? {
  claim (result is none) == @is_sound(cliff)

  // The whole train has to get past the switch before it can reverse.
  if @spots.size < @start_cars + @end_cars { return :too_short }
  for spot in @spots {
    if not spot.is_on_cliff() { return :edge(spot) }
    if cliff.is_rock(spot) { return :rock(spot) }
  }

  for i in @spots.size - @end_cars..@spots.size {
    if not cliff.is_solid(@spots[i]) { return :no_ledge(@spots[i]) }
  }

  none
}

// The brief's rule for track, written without the helpers that `obstacle` uses.
pub spec fn Slope.is_sound(self, ground: Cliff) -> Bool {
  @spots.size >= @start_cars + @end_cars
    and every spot in @spots {
      0 <= spot.column < cliff.columns
        and spot.depth <= ground.valley_depth
        and not ground.rocks.has(spot)
    }
    and every i in @spots.size - @end_cars..@spots.size {
      @spots[i].depth == ground.valley_depth or any ledge in ground.ledges {
        ledge.depth == @spots[i].depth and ledge.from <= @spots[i].column <= ledge.to
      }
    }
}

// There's only one way for a word to run from a given spot, in a given direction, for a given
// train.
pub proof fn has_one_place(a: Slope, b: Slope, start: Spot) {
  require a.word == b.word
  require a.runs_from(start, a.heading, a.start_cars, a.end_cars)
  require b.runs_from(start, a.heading, a.start_cars, a.end_cars)

  claim a == b
}
