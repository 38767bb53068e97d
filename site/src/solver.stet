// Finds the ways down a cliff by trying every move, through the same rules as the player's.
import ./move { Move }
import ./route { Route }
import ./slope

// A way to the valley, and how many passengers it picks up.
pub data Descent { moves: List<Move>, passengers: Int }

// The descent has this route's moves and passengers, and its count is full only if nobody is left.
pub spec fn Descent.records(self, route: Route) -> Bool {
  @moves.size == route.slopes.size - 1
    and every i, move in @moves { route.slopes[i + 1].is_laid_by(move.word, move.shunt) }
    and @passengers
      == route.puzzle.cliff.ledges.count(ledge => ledge.has_passenger and route.stops_on(ledge))
    and (@passengers == route.puzzle.cliff.ledges.count(ledge => ledge.has_passenger))
      == route.leaves_nobody()
}

pub fn Descent.of(route: Route) -> Descent {
  claim result.records(route)

  Descent { moves: route.moves(), passengers: route.passengers() }
}

// Whether `longer` is on the same puzzle, and begins with all of this route's track.
pub spec fn continues(longer: Route, route: Route) -> Bool {
  longer.puzzle == route.puzzle
    and longer.slopes.size >= route.slopes.size
    and every i in 0..route.slopes.size { longer.slopes[i] == route.slopes[i] }
}

// Every descent that begins with this route.
pub fn descents(route: Route) -> List<Descent> {
  claim every descent in result {
    any other: Route {
      continues(other, route) and other.has_arrived() and descent.records(other)
    }
  }

  claim every other: Route {
    if continues(other, route) and other.has_arrived() {
      any descent in result { descent.records(other) }
    }
  }

  routes_from(route).filter(found => found.has_arrived()).map(Descent.of)
}

// This route, and every one that can be made by laying more words.
pub fn routes_from(route: Route) -> List<Route> {
  claim every found in result { continues(found, route) }

  // No track that keeps the rules is missed.
  claim every other: Route {
    if continues(other, route) { result.has(other) }
  }

  var found: List<Route> = [route]
  choices = one_word_on(route)
  for at, longer in choices {
    invariant found.has(route)
    invariant every other: Route {
      every i in 0..at {
        if continues(other, choices[i]) { found.has(other) }
      }
    }

    found.append(routes_from(longer))
  }

  found
}

// The chance of getting down by guessing, for a player who looks ahead only for a dead end.
pub fn luck(route: Route) -> F64 {
  if route.has_arrived() { return 1.0 }
  choices = one_word_on(route).filter(longer => not longer.is_dead_end())
  if choices.is_empty() { 0.0 } else { choices.sum(luck) / F64(choices.size) }
}

fn one_word_on(route: Route) -> List<Route> {
  claim every longer in result { continues(longer, route) }
  claim every other: Route {
    if continues(other, route) and other.slopes.size > route.slopes.size {
      any longer in result { continues(other, longer) }
    }
  }

  moves = route.ways_out()
  prove every other: Route {
    if continues(other, route) and other.slopes.get(route.slopes.size) is some(next) {
      move = Move { word: next.word, shunt: next.shunt() }
      goes_on_by(other, route, move)
        and route.can_leave_on(move.word, move.shunt)
        and moves.has(move)
    }
  }

  moves.map(move => with_move(route, move))
}

// Whether `longer` goes on from this route by that move.
pub spec fn goes_on_by(longer: Route, route: Route, move: Move) -> Bool {
  continues(longer, route)
    and longer.slopes.get(route.slopes.size) is some(next)
    and next.is_laid_by(move.word, move.shunt)
}

fn with_move(route: Route, move: Move) -> Route {
  claim continues(result, route)
  claim every other: Route {
    if goes_on_by(other, route, move) { continues(other, result) }
  }

  var longer = route
  longer.lay(move.word, shunt: move.shunt) catch _ { panic("a way out was refused") }

  longer
}
