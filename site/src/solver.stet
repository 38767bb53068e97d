// Finds the ways down a cliff by trying every word, through the same rules as the player's.
import ./route { Route }

// A way to the valley, and how many passengers it picks up.
pub data Descent { words: List<Text>, passengers: Int }

pub fn Descent.of(route: Route) -> Descent {
  Descent { words: route.words(), passengers: route.passengers() }
}

// Every descent that begins with this route.
pub fn descents(route: Route) -> List<Descent> {
  routes_from(route).filter(found => found.has_arrived()).map(Descent.of)
}

// This route, and every one that can be made by laying more words.
pub fn routes_from(route: Route) -> List<Route> {
  var found: List<Route> = [route]
  for longer in one_word_on(route) { found.append(routes_from(longer)) }
  found
}

// The chance of getting down by guessing, for a player who looks ahead only for a dead end.
pub fn luck(route: Route) -> F64 {
  if route.has_arrived() { return 1.0 }
  choices = one_word_on(route).filter(longer => not longer.is_dead_end())
  if choices.is_empty() { 0.0 } else { choices.sum(luck) / F64(choices.size) }
}

fn one_word_on(route: Route) -> List<Route> {
  route.ways_out().map(word => {
    var longer = route
    longer.lay(word) catch _ { panic("a way out was refused") }
    longer
  })
}
