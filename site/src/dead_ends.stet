// The words that have led the player to a dead end, and when each has a sign to say so.
import ./move { Move, Shunt }
import ./route { Route }
import ./slope
import ./solver

pub type DeadEnds { pub readonly words: List<Text> }

pub fn DeadEnds.new() -> DeadEnds {
  claim result.words.is_empty()

  DeadEnds { words: [] }
}

// Takes note of track that's on the screen.
pub fn DeadEnds.see(edit self, route: Route) {
  claim every word: Text {
    @words.has(word)
      == (old @words.has(word) or (route.is_dead_end() and word == route.last().word))
  }

  word = route.last().word
  if route.is_dead_end() and not @words.has(word) { @words.push(word) }
}

// Whether `longer` is this route with just that word added.
spec fn adds(longer: Route, route: Route, word: Str, shunt: Shunt?) -> Bool {
  longer.puzzle == route.puzzle and longer.slopes == route.slopes + [route.survey(word, shunt)]
}

// A word that led to a dead end from one ledge may go on from another, or with the lever the other
// way. So it has its sign only where it would lead to one again.
pub fn DeadEnds.has_sign(self, word: Str, route: Route, shunt: Shunt?) -> Bool {
  claim result
    == (@words.has(word)
      and route.can_leave_on(word, shunt)
      and any longer: Route { adds(longer, route, word, shunt) and longer.is_dead_end() })

  // A sign never puts the player off a word that's on a way down.
  claim if result {
    every way_down: Route {
      if way_down.has_arrived() { not solver.goes_on_by(way_down, route, Move { word, shunt }) }
    }
  }

  if not @words.has(word) { return false }
  var longer = route
  longer.lay(word, shunt: shunt) catch _ { return false }
  prove every way_down: Route {
    if way_down.has_arrived() and solver.goes_on_by(way_down, route, Move { word, shunt }) {
      not longer.is_dead_end()
    }
  } by {
    slope.has_one_place(way_down.slopes[route.slopes.size], longer.last(), route.last().end())
    no_dead_end_on_the_way(way_down, longer)
  }

  longer.is_dead_end()
}

proof fn no_dead_end_on_the_way(way_down: Route, route: Route) {
  require way_down.has_arrived(), solver.continues(way_down, route)

  claim not route.is_dead_end()

  // Unless the track has arrived already, the way down's next word can leave it.
  if way_down.slopes.get(route.slopes.size) is some(next) { prove route.can_add(next) }
}
