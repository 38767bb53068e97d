// The length marks, which show how long the next word can be.
import ./cliff { Spot }
import ./move { Shunt }
import ./route { Route }
import ./slope { Slope }

// The place where a word of this length would level out.
pub data Peg { key length: Int, spot: Spot, has_ledge: Bool }

// Whether the cliff has room for this slope, with the lever set this way.
spec fn fits(next: Slope, route: Route, shunt: Shunt?) -> Bool {
  route.has_room_for(next) and next.is_laid_by(next.word, shunt)
}

// A number is drawn only where a word of that length would reach solid ground.
spec fn Peg.is_truthful(self, route: Route, shunt: Shunt?) -> Bool {
  not @has_ledge or any next: Slope {
    fits(next, route, shunt)
      and next.word.size == @length
      and next.spots[@length - next.end_cars] == @spot
  }
}

spec fn marks(pegs: [Peg], length: Int) -> Bool {
  any peg in pegs { peg.has_ledge and peg.length == length }
}

// There's a peg for each length that stays clear of rock, up to the longest word's.
pub fn ahead_of(route: Route, shunt: Shunt?) -> List<Peg> {
  require route.allows(shunt)
  claim every peg in result { peg.is_truthful(route, shunt) }

  // Someone who only tries the marked lengths misses no word that could be laid.
  claim every next: Slope {
    if route.can_add(next) and next.is_laid_by(next.word, shunt) { marks(result, next.word.size) }
  }

  longest = route.puzzle.words.map(word => word.size).max() else 0
  var found = List<Peg>()
  for length in route.cars() + route.cars_after(shunt)..longest + 1 {
    invariant every next: Slope {
      if fits(next, route, shunt) and next.word.size < length { marks(found, next.word.size) }
    }

    if peg_for(route, shunt, length) is some(peg) { found.push(peg) }
  }

  found
}

fn peg_for(route: Route, shunt: Shunt?, length: Int) -> Peg? {
  require route.allows(shunt)
  claim if result is some(peg) { peg.length == length and peg.is_truthful(route, shunt) }
  claim every next: Slope {
    if fits(next, route, shunt) and next.word.size == length {
      result is some(peg) and peg.has_ledge
    }
  }

  blank = route.survey("-".repeat(length), shunt)
  prove every next: Slope {
    if fits(next, route, shunt) and next.word.size == length { next.spots == blank.spots }
  }

  obstacle = blank.obstacle(route.puzzle.cliff)
  if obstacle is not none and obstacle is not some(:no_ledge(_)) { return none }
  Peg { length, spot: blank.spots[length - blank.end_cars], has_ledge: obstacle is none }
}
