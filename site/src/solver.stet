// Finds the ways down a cliff by trying every word, through the same rules as the player's.
import ./route { Route }

// A way to the valley, and how many passengers it picks up.
pub data Descent { words: List<Text>, passengers: Int }

pub fn Descent.of(route: Route) -> Descent {
  Descent { words: route.words(), passengers: route.passengers() }
}

// Every descent that begins with this route.
pub fn descents(route: Route) -> List<Descent> {
  var trial = copy route, found = List<Descent>()
  search(edit trial, edit found)
  found
}

fn search(edit route: Route, edit found: List<Descent>) {
  if route.has_arrived() { found.push(Descent.of(route)) }
  for word in route.ways_out() {
    route.lay(word) catch _ { panic("a way out was refused") }
    search(edit route, edit found)
    route.take_up()
  }
}
