// Chalk marks that show where the next word could go.
import ../cliff { Spot }
import ../move { Shunt }
import ../pegs
import ../route { Route }
import ./geometry { center, path_through }

pub view Pegs(route: Route, shunt: Shunt?) {
  marks = pegs.ahead_of(route, shunt)
  switch = route.last().spots[route.last().word.size - route.cars()]

  <path class="chalk" d={path_through([center(switch)] + marks.map(peg => center(peg.spot)))}/>
  for peg in marks.filter(peg => peg.has_ledge) {
    <g class="peg" transform={center(peg.spot).translation()}>
      <circle r="11"/>
      <text y="0.36em">"{peg.length}"</text>
    </g>
  }
}

// The outline of a word that begins with the right letters. It stops at rock, as track has to.
pub view Outline(route: Route, word: Str, shunt: Shunt?) {
  slope = route.survey(word, shunt)
  (reach, trouble): (Int, Spot?) = match route.refusal(word, shunt: shunt) {
    none => (word.size, none)
    some(:blocked(:no_ledge(spot))) => (word.size, some(Spot { ..spot, depth: spot.depth + 2 }))
    some(:blocked(:rock(spot) | :edge(spot))) =>
      (slope.spots.find(spot) else panic("not on the slope"), some(spot))
    else => return
  }

  cars = route.cars()

  <g class="outline" class.blocked={trouble is not none}>
    for i in cars..reach {
      <g transform={center(slope.spots[i]).translation()}>
        <circle r="15"/>
        <text y="6.5">"{Char(word[i])}"</text>
      </g>
    }
    if trouble is some(spot) {
      <g class="cross" transform={center(spot).translation()}>
        <circle r="12"/>
        <path d="M-5 -5 L5 5 M5 -5 L-5 5"/>
      </g>
    }
  </g>
}
