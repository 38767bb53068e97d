// People wait on ledges, board if the train stops for them, and get off in the valley.
import ../cliff { Ledge, Spot }
import ../journey
import ../route { Route }
import ../slope { Slope }
import ./geometry { Point, center, ground }
import ./scenery
import ./shelter { Shelter, Stance }

pub view Passengers(route: Route, time: F64) {
  for number, ledge in route.puzzle.cliff.ledges.filter(ledge => ledge.has_passenger) key number {
    <Passenger route={route} time={time} ledge={ledge} number={number}/>
  }
}

view Passenger(route: Route, time: F64, ledge: Ledge, number: Int) {
  live leg = route.slopes.find_where(slope => ledge.holds(slope.end()))
  live has_boarded = @leg is some(leg) and time > journey.arrival(route, leg) + 0.2
  live cover = shelter_on(route, ledge)
  live stance = @cover?.stance(time) else Stance {}

  if @leg is some(leg) { <Platform slope={route.slopes[leg]}/> }
  if not @has_boarded {
    if @stance.share > 0.0 {
      <Waiting
        feet={waiting_place(route, ledge)}
        stance={@stance}
        is_cheering={@leg is not none}
        number={number}
      />
    }
  } else if time >= journey.duration(route) {
    <g class="delivered cheering" transform={delivered_place(route, number).translation()}>
      <Person number={number}/>
    </g>
  }
}

view Waiting(feet: Point, stance: Stance, is_cheering: Bool, number: Int) {
  Stance { share, lift } = stance
  place = Point { ..feet, y: feet.y - lift }.translation()

  if lift > 0.0 {
    <path
      class="trunk"
      transform={place}
      opacity={share}
      d="M-12 0 h24 v{lift} h-24 Z M-6 0 v{lift} M6 0 v{lift}"
    />
  }
  <g class="waiting" class.cheering={is_cheering} transform={place} opacity={share}>
    <g transform="scale(1 {share.round_to(2)})"><Person number={number}/></g>
  </g>
}

// Someone whom the train stops for is beyond the buffer, where no car comes.
fn shelter_on(route: Route, ledge: Ledge) -> Shelter? {
  if route.calls_at(ledge) { none } else { Shelter.needed_at(waiting_place(route, ledge), route) }
}

// The buffer takes up the end of the ledge, so a plank is put out beyond it to stand on.
view Platform(slope: Slope) {
  <path
    class="platform"
    transform="{center(slope.end()).translation()} scale({slope.heading.step} 1)"
    d="M30 18 H52 M47 19 L31 28"
  />
}

// A passenger stands beyond the buffer, or until there is one, at the end where it's likely to be.
fn waiting_place(route: Route, ledge: Ledge) -> Point {
  y = ground(ledge.depth)
  if route.slopes.first_where(slope => ledge.holds(slope.end())) is some(slope) {
    return Point { x: center(slope.end()).x + F64(42 * slope.heading.step), y }
  }

  is_on_right = ledge.from + ledge.to >= cliff.columns
  end = center(Spot { column: if is_on_right { ledge.to } else { ledge.from }, depth: ledge.depth })
  Point { x: end.x + (if is_on_right { 27.0 } else { -27.0 }), y }
}

// They get off at the places nearest to the train that are well to the side of every house.
fn delivered_place(route: Route, number: Int) -> Point {
  end = route.last().end()
  places = List
    .filled_by(2 * (cliff.columns - 1), i => 26 * (i + 1))
    .filter(x => scenery.houses.all(((house, _)) => (x - house).abs() >= 32))
    .sorted_by(x => (x - 52 * end.column).abs())
  Point { x: F64(places[number]), y: ground(end.depth) + 38.0 }
}

view Person(number: Int) {
  <g class="person" style.animation-delay="{number * -170}ms">
    <path class="legs" d="M-2.5 0 V-8 M2.5 0 V-8"/>
    <path class="coat" fill="hsl({215 + number * 62} 70% 46%)" d="M-8 -6 L-5 -20 H5 L8 -6 Z"/>
    <circle class="head" cy="-24" r="5.5" fill="hsl(26 55% {78 - number % 3 * 17}%)"/>
    <path class="scarf" d="M-5 -19 H4 V-13"/>
    <path class="hat" d="M-8 -26 h16 v-2.5 h-3.5 v-6 h-9 v6 h-3.5 Z"/>
  </g>
}
