// All of the railway's lines. Ten are on the map, and the rest are found by their number.
import ./line { Line, LineNumber, Sky, last_number }
import ./making/surveyor { Recipe, make_puzzle }
import ./shunters_drop { shunters_drop, shunters_number }
import ./slope { Cars }
import ./winter_halt { winter_halt }

// These follow the first line, from easy to hard. The seeds were picked for their words.
table Charted   | title: Str       | sky: Sky | cars: Cars | valley_depth: Int | words: Int | seed: Int {
  goat_steps    | "Goat Steps"     | :noon    | 1          | 20                | 15         | 2
  larkrise      | "Larkrise"       | :dawn    | 2          | 20                | 18         | 13
  copper_gulch  | "Copper Gulch"   | :canyon  | 1          | 25                | 21         | 21
  evensong_edge | "Evensong Edge"  | :dusk    | 2          | 24                | 21         | 50
  dragons_stair | "Dragon's Stair" | :frost   | 3          | 20                | 21         | 69
  owl_leap      | "Owl Leap"       | :night   | 1          | 29                | 27         | 88
  devils_elbow  | "Devil's Elbow"  | :canyon  | 2          | 28                | 27         | 112
  midnight_mail | "Midnight Mail"  | :night   | 3          | 25                | 27         | 132
}

// What the map says about a line, which is known without making its puzzle.
pub data Listing { key number: LineNumber, name: Text, sky: Sky, cars: Cars }

pub const charted: List<Listing> = [listing_of(winter_halt())]
  + Charted.all.map(row => Listing {
    number: row.number(),
    name: row.title,
    sky: row.sky,
    cars: row.cars,
  })
  + [listing_of(shunters_drop())]

pub const first_uncharted = Charted.all.size + 2
const first_with_yards = 1000

pub fn has_yards(number: LineNumber) -> Bool { number >= first_with_yards }

pub fn is_uncharted(number: LineNumber) -> Bool {
  number >= first_uncharted and number != shunters_number
}

fn listing_of(found: Line) -> Listing {
  Listing { number: found.number, name: found.name, sky: found.sky, cars: found.puzzle.cars }
}

fn Charted.number(self) -> LineNumber { Int(self) + 2 }

fn charted_line(row: Charted) -> Line {
  recipe = Recipe { cars: row.cars, valley_depth: row.valley_depth, words: row.words }
  Line {
    number: row.number(),
    name: row.title,
    sky: row.sky,
    puzzle: make_puzzle(recipe, row.seed),
  }
}

// Uncharted lines take these in turn.
const recipes = [
  Recipe { cars: 1, valley_depth: 27, words: 24 },
  Recipe { cars: 2, valley_depth: 26, words: 24 },
  Recipe { cars: 3, valley_depth: 21, words: 24 },
]

// The lever takes up room under the cliff, so on a phone a deeper one would be drawn too small.
const deepest_with_yards = 24

// This is known without making the line's puzzle, which is too slow to do for a whole list.
pub fn uncharted_recipe(number: LineNumber) -> Recipe {
  plain = recipes[(number - 1) % recipes.size]
  if has_yards(number) {
    Recipe { ..plain, valley_depth: min(plain.valley_depth, deepest_with_yards), has_yards: true }
  } else {
    plain
  }
}

const landforms: List<Text> = ["Bluff", "Gorge", "Falls", "Pass", "Ridge", "Heights", "Drop"]

pub fn find(number: LineNumber) -> Line {
  if number == 1 { return winter_halt() }
  if number == shunters_number { return shunters_drop() }
  if Charted.all.first_where(row => row.number() == number) is some(row) {
    return charted_line(row)
  }

  puzzle = make_puzzle(uncharted_recipe(number), number)
  name =
    "{puzzle.opening[..1]}{puzzle.opening[1..].lower_ascii()} {landforms[number % landforms.size]}"
  Line { number, name, sky: Sky.all[number / recipes.size % Sky.all.size], puzzle }
}

// The uncharted lines that have this train all the way down.
pub fn uncharted_numbers(cars: Cars) -> List<LineNumber> {
  var numbers = List<LineNumber>()
  for number in first_uncharted..first_with_yards {
    if uncharted_recipe(number).cars == cars { numbers.push(number) }
  }

  numbers
}

pub fn uncharted_with_yards() -> List<LineNumber> {
  var numbers = List<LineNumber>()
  for number in first_with_yards..=last_number {
    if is_uncharted(number) { numbers.push(number) }
  }

  numbers
}
