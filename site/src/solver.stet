// Finds the ways down a cliff by trying every word, through the same rules as the player's.
import ./route { Route }

// A way to the valley, and how many passengers it picks up.
pub data Descent { words: List<Text>, passengers: Int }

pub fn Descent.of(route: Route) -> Descent {
  Descent { words: route.words(), passengers: route.passengers() }
}

// Every descent that begins with this route.
pub fn descents(route: Route) -> List<Descent> {
  routes_from(route).filter(found => found.has_arrived()).map(Descent.of)
}

// This route, and every one that can be made by laying more words.
pub fn routes_from(route: Route) -> List<Route> {
  var found: List<Route> = [route]
  for word in route.ways_out() {
    var longer = copy route
    longer.lay(word) catch _ { panic("a way out was refused") }
    found.append(routes_from(longer))
  }

  found
}
