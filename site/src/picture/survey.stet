// Chalk marks that show where the next word could go.
import ../cliff { Spot }
import ../route { Route }
import ./geometry { center, path_through }

// The place where a word of this length would level out.
data Peg { key length: Int, spot: Spot, has_ledge: Bool }

fn pegs(route: Route) -> List<Peg> {
  cars = route.puzzle.cars
  longest = route.puzzle.words.map(word => word.size).max() else 0
  var found = List<Peg>()
  for length in 2 * cars + 1..=longest {
    slope = route.survey("-".repeat(length))
    obstacle = slope.obstacle(route.puzzle.cliff, cars)
    if obstacle is none or obstacle is some(:no_ledge(_)) {
      found.push(Peg { length, spot: slope.spots[length - cars], has_ledge: obstacle is none })
    }
  }

  found
}

pub view Pegs(route: Route) {
  marks = pegs(route)
  switch = route.last().spots[route.last().word.size - route.puzzle.cars]

  <path class="chalk" d={path_through([center(switch)] + marks.map(peg => center(peg.spot)))}/>
  for peg in marks.filter(peg => peg.has_ledge) {
    <g class="peg" transform={center(peg.spot).translation()}>
      <circle r="11"/>
      <text y="5">"{peg.length}"</text>
    </g>
  }
}

// The outline of a word that begins with the right letters. It stops at rock, as track has to.
pub view Outline(route: Route, word: Str) {
  slope = route.survey(word)
  (reach, trouble): (Int, Spot?) = match route.refusal(word) {
    none => (word.size, none)
    some(:blocked(:no_ledge(spot))) => (word.size, some(Spot { ..spot, depth: spot.depth + 2 }))
    some(:blocked(:rock(spot) | :edge(spot))) =>
      (slope.spots.find(spot) else panic("not on the slope"), some(spot))
    else => return
  }

  cars = route.puzzle.cars

  <g class="outline" class.blocked={trouble is not none}>
    for i in cars..reach {
      <g transform={center(slope.spots[i]).translation()}>
        <circle r="15"/>
        <text y="6.5">"{Char(word[i])}"</text>
      </g>
    }
    if trouble is some(spot) {
      <g class="cross" transform={center(spot).translation()}>
        <circle r="12"/>
        <path d="M-5 -5 L5 5 M5 -5 L-5 5"/>
      </g>
    }
  </g>
}
