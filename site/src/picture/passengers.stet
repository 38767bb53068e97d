// People wait on ledges, board if the train stops for them, and get off in the valley.
import ../cliff { Ledge, Spot }
import ../journey
import ../route { Route }
import ./geometry { Point, center, ground }

pub view Passengers(route: Route, time: F64) {
  for number, ledge in route.puzzle.cliff.ledges.filter(ledge => ledge.has_passenger) key number {
    <Passenger route={route} time={time} ledge={ledge} number={number}/>
  }
}

view Passenger(route: Route, time: F64, ledge: Ledge, number: Int) {
  live leg = route.slopes.find_where(slope => ledge.holds(slope.end()))
  live has_boarded = @leg is some(leg) and time > journey.arrival(route, leg) + 0.2

  if not @has_boarded {
    <g
      class="waiting"
      class.cheering={@leg is not none}
      transform={waiting_place(route, ledge).translation()}
    >
      <Person number={number}/>
    </g>
  } else if time >= journey.duration(route) {
    <g class="delivered cheering" transform={delivered_place(route, number).translation()}>
      <Person number={number}/>
    </g>
  }
}

// A passenger stands by the buffer, or until there is one, at the end where it's likely to be.
fn waiting_place(route: Route, ledge: Ledge) -> Point {
  is_on_right = match route.slopes.first_where(slope => ledge.holds(slope.end())) {
    some(slope) => slope.heading == :right
    none => ledge.from + ledge.to >= cliff.columns
  }

  end = center(Spot { column: if is_on_right { ledge.to } else { ledge.from }, depth: ledge.depth })
  Point { x: end.x + (if is_on_right { 27.0 } else { -27.0 }), y: ground(ledge.depth) }
}

fn delivered_place(route: Route, number: Int) -> Point {
  end = route.last().end()
  x = center(end).x - F64(route.last().heading.step * (26 + 52 * number))
  Point { x, y: ground(end.depth) + 26.0 }
}

view Person(number: Int) {
  <g class="person" style.animation-delay="{number * -170}ms">
    <path class="legs" d="M-2.5 0 V-8 M2.5 0 V-8"/>
    <path class="coat" fill="hsl({215 + number * 62} 70% 46%)" d="M-8 -6 L-5 -20 H5 L8 -6 Z"/>
    <circle class="head" cy="-24" r="5.5" fill="hsl(26 55% {78 - number % 3 * 17}%)"/>
    <path class="scarf" d="M-5 -19 H4 V-13"/>
    <path class="hat" d="M-8 -26 h16 v-2.5 h-3.5 v-6 h-9 v6 h-3.5 Z"/>
  </g>
}
