// People wait on ledges, board if the train stops for them, and get off in the valley.
import ../cliff { Ledge }
import ../journey
import ../route { Route }
import ../slope { Slope }
import ./geometry { Point, center, column_width, ground }
import ./scenery
import ./shelter { Shelter, Stance }

pub view Passengers(route: Route, time: F64) {
  for number, ledge in route.puzzle.cliff.ledges.filter(ledge => ledge.has_passenger) key number {
    <Passenger route={route} time={time} ledge={ledge} number={number}/>
  }
}

// Where someone waits, and the leg at whose end the train stops for them, if it does.
data Traveler { feet: Point, stop: Int? }

// They stand beyond the buffer, or until there is one, at the end where it's likely to be.
fn Traveler.new(route: Route, ledge: Ledge) -> Traveler {
  stop = route.slopes.find_where(slope => ledge.holds(slope.end()))
  x = if stop is some(leg) {
    slope = route.slopes[leg]
    center(slope.end()).x + F64(42 * slope.heading.step)
  } else if ledge.from + ledge.to >= cliff.columns {
    F64(ledge.to) * column_width + 27.0
  } else {
    F64(ledge.from) * column_width - 27.0
  }

  Traveler { feet: Point { x, y: ground(ledge.depth) }, stop }
}

// Someone whom the train stops for is beyond the buffer, where no car comes.
fn Traveler.shelter(self, route: Route) -> Shelter? {
  if @stop is none { Shelter.needed_at(@feet, route) } else { none }
}

view Passenger(route: Route, time: F64, ledge: Ledge, number: Int) {
  live traveler = Traveler(route, ledge)
  live has_boarded = @traveler.stop is some(leg) and time > journey.arrival(route, leg) + 0.2
  live cover = @traveler.shelter(route)
  live stance = @cover?.stance(time) else Stance {}

  if @traveler.stop is some(leg) { <Platform slope={route.slopes[leg]}/> }
  if not @has_boarded {
    if @stance.share > 0.0 {
      <Waiting traveler={@traveler} stance={@stance} number={number}/>
    }
  } else if time >= journey.duration(route) {
    <g class="delivered cheering" transform={delivered_place(route, number).translation()}>
      <Person number={number}/>
    </g>
  }
}

view Waiting(traveler: Traveler, stance: Stance, number: Int) {
  Traveler { feet, stop } = traveler
  Stance { share, lift } = stance
  place = Point { ..feet, y: feet.y - lift }.translation()

  if lift > 0.0 {
    <path
      class="trunk"
      transform={place}
      opacity={share}
      d="M-12 0 h24 v{lift} h-24 Z M-6 0 v{lift} M6 0 v{lift}"
    />
  }
  <g class="waiting" class.cheering={stop is not none} transform={place} opacity={share}>
    <g transform="scale(1 {share.round_to(2)})"><Person number={number}/></g>
  </g>
}

// The buffer takes up the end of the ledge, so a plank is put out beyond it to stand on.
view Platform(slope: Slope) {
  <path
    class="platform"
    transform="{center(slope.end()).translation()} scale({slope.heading.step} 1)"
    d="M30 18 H52 M47 19 L31 28"
  />
}

// They get off half a column apart, as near to the train as is well to the side of every house.
fn delivered_place(route: Route, number: Int) -> Point {
  end = route.last().end()
  places = List
    .filled_by(2 * (cliff.columns - 1), i => F64(i + 1) * column_width / 2.0)
    .filter(x => scenery.houses.all(((house, _)) => (x - F64(house)).abs() >= 32.0))
    .sorted_by(x => (x - center(end).x).abs())
  Point { x: places[number], y: ground(end.depth) + 38.0 }
}

// The size of the drawing below, from its feet to its hat.
pub const person_width = 18.0
pub const person_height = 35.0

view Person(number: Int) {
  <g class="person" style.animation-delay="{number * -170}ms">
    <path class="legs" d="M-2.5 0 V-8 M2.5 0 V-8"/>
    <path class="coat" fill="hsl({215 + number * 62} 70% 46%)" d="M-8 -6 L-5 -20 H5 L8 -6 Z"/>
    <circle class="head" cy="-24" r="5.5" fill="hsl(26 55% {78 - number % 3 * 17}%)"/>
    <path class="scarf" d="M-5 -19 H4 V-13"/>
    <path class="hat" d="M-8 -26 h16 v-2.5 h-3.5 v-6 h-9 v6 h-3.5 Z"/>
  </g>
}
