// How one word becomes track, and whether the cliff has room for it.
//
// A word begins level, under the standing train, and ends level, where the train will stop. In
// between it drops a step at each letter. The next word begins on those same last letters, so for
// two cars WINTER and REWARD lie like this:
//
//     W I
//         N
//           T
//             E R
//           W
//         A
//     D R
import ./cliff { Cliff, Spot }

// The engine counts as a car.
pub type Cars = Int where 1 <= it <= 3

pub table Heading | step: Int {
  left            | -1
  right           | 1
}

pub fn Heading.opposite(self) -> Heading {
  if self == :left { :right } else { :left }
}

// Each letter of the word has a spot.
pub data Slope { word: Text, heading: Heading, spots: List<Spot> } where spots.size == word.size

pub type Obstacle = too_short | rock(Spot) | edge(Spot) | no_ledge(Spot)

pub fn Slope.new(word: Str, start: Spot, heading: Heading, cars: Cars) -> Slope {
  claim result.word == word and result.runs_from(start, heading, cars)

  spots = List.filled_by(word.size, i => Spot {
    column: start.column + heading.step * i,
    depth: start.depth + drop_at(i, word.size, cars),
  })

  Slope { word, heading, spots }
}

// Where each letter of a word belongs, as in the picture above. It's written without `drop_at` and
// `step`, so that a slip in one of those can't hide here too.
pub spec fn Slope.runs_from(self, start: Spot, heading: Heading, cars: Cars) -> Bool {
  @heading == heading
    and every i, spot in @spots {
      spot.column == if heading == :right { start.column + i } else { start.column - i }
    }
    and every i, spot in @spots {
      if i < cars or @spots.size < 2 * cars {
        spot.depth == start.depth
      } else if i < @spots.size - cars {
        spot.depth == start.depth + i - cars + 1
      } else {
        spot.depth == start.depth + @spots.size - 2 * cars + 1
      }
    }
}

// How far a letter lies below the first letter of its word.
fn drop_at(index: Int, length: Int, cars: Cars) -> Int {
  max(0, min(index, length - cars) - (cars - 1))
}

// The buffer stop, under the last letter.
pub fn Slope.end(self) -> Spot {
  claim @spots.last() == result

  @spots[@spots.size - 1]
}

// The slope that a word would make by backing out of this one.
pub fn Slope.then(self, word: Str, cars: Cars) -> Slope {
  Slope(word, @end(), @heading.opposite(), cars)
}

// The first thing that keeps a train from running down this slope and stopping at its end.
pub fn Slope.obstacle(self, cliff: Cliff, cars: Cars) -> Obstacle? {
  claim (result is none) == @is_sound(cliff, cars)

  // The whole train has to get past the switch before it can reverse.
  if @spots.size < 2 * cars { return :too_short }
  for spot in @spots {
    if not spot.is_on_cliff() { return :edge(spot) }
    if cliff.is_rock(spot) { return :rock(spot) }
  }

  for i in @spots.size - cars..@spots.size {
    if not cliff.is_solid(@spots[i]) { return :no_ledge(@spots[i]) }
  }

  none
}

// The brief's rule for track, written without the helpers that `obstacle` uses.
pub spec fn Slope.is_sound(self, ground: Cliff, cars: Cars) -> Bool {
  @spots.size >= 2 * cars
    and every spot in @spots {
      0 <= spot.column < cliff.columns
        and spot.depth <= ground.valley_depth
        and not ground.rocks.has(spot)
    }
    and every i in @spots.size - cars..@spots.size {
      @spots[i].depth == ground.valley_depth or any ledge in ground.ledges {
        ledge.depth == @spots[i].depth and ledge.from <= @spots[i].column <= ledge.to
      }
    }
}

// There's only one way for a word to run from a given spot in a given direction.
pub proof fn has_one_place(a: Slope, b: Slope, start: Spot, cars: Cars) {
  require a.word == b.word, a.runs_from(start, a.heading, cars), b.runs_from(start, a.heading, cars)

  claim a == b
}
