// The train and its smoke, which are drawn from nothing but the time since departure.
import ../cliff { Cliff }
import ../journey
import ../route { Route }
import ../slope { Slope }
import ./geometry { Point, center, plate_radius }
import ./spur { Spur }

const gradient_degrees = (geometry.step_height / geometry.column_width).atan().to_degrees()
const puffs = 9
const seconds_per_puff = 0.13

// The top of the rail, this many letters along a slope.
fn rail_at(slope: Slope, distance: F64) -> Point {
  index = distance.floor().to_int_clamped(0, slope.spots.size - 2)
  point = center(slope.spots[index]).toward(center(slope.spots[index + 1]), distance - F64(index))
  Point { ..point, y: point.y - plate_radius - 4.0 }
}

pub data Pose { point: Point, degrees: F64 }

pub fn pose(route: Route, time: F64, car: Int) -> Pose {
  position = journey.position(route, time)
  slope = route.slopes[position.leg]
  if position.shunting is :rolling(share) and car == journey.last_coach(slope) {
    from_siding = if slope.shunt() == :couple { share } else { 1.0 - share }
    return rolling_pose(route.puzzle.cliff, slope, from_siding)
  }

  pose_on(slope, position.of_car(route, car))
}

// A car that has rolled from the siding for this share of its time. If it passes over the train,
// it reverses at the foot of the spur, and rolls back along the track to its place.
fn rolling_pose(face: Cliff, shunt: Slope, share: F64) -> Pose {
  on_spur = if journey.passes_over_train(shunt) { 0.75 } else { 1.0 }
  if share <= on_spur { return Spur(face, shunt).pose(journey.ease(share / on_spur)) }
  (junction, coupling) = (journey.junction(shunt), journey.coupling(shunt))
  back = journey.ease((share - on_spur) / (1.0 - on_spur))
  pose_on(shunt, F64(junction) + F64(coupling - junction) * back)
}

pub fn pose_on(slope: Slope, letter: F64) -> Pose {
  // A car tips only once it's past the bend. If it stood astride one, it would jump as it reversed.
  past_bend =
    min(letter - F64(slope.start_cars - 1), F64(slope.word.size - slope.end_cars) - letter)
  degrees = gradient_degrees * F64(slope.heading.step) * journey.ease(past_bend * 3.0)
  Pose { point: rail_at(slope, letter), degrees }
}

pub view Train(route: Route, time: F64) {
  live cars = journey.position(route, time).cars(route)

  for car in reverse 0..@cars {
    Pose { point, degrees } = pose(route, time, car)
    <g class="car" class.engine={car == 0} transform={point.translation()}>
      <g transform="rotate({degrees.round_to(1)})">
        <Car is_engine={car == 0} wheel_turn={point.x * 9.0}/>
      </g>
    </g>
  }
}

// The size of the drawing below, along its chassis and from the rail to its roof.
pub const car_length = 54.0
pub const car_height = 39.0

pub view Car(is_engine: Bool, wheel_turn: F64 = 0.0) {
  <path class="chassis" d="M-27 -8 H27"/>
  if is_engine { <Engine/> } else { <Coach/> }
  <Wheel x={-13} turn={wheel_turn}/>
  <Wheel x={13} turn={wheel_turn}/>
}

view Engine() {
  <rect class="iron" x="12" y="-36" width="7" height="12"/>
  <rect class="brass" x="10" y="-39" width="11" height="4" rx="1.5"/>
  <circle class="brass" cx="3" cy="-27" r="4.5"/>
  <rect class="iron" x="10" y="-27" width="14" height="17" rx="6"/>
  <path class="paint" d="M-23 -10 V-36 H-5 V-27 H16 V-10 Z"/>
  <path class="lining" d="M0 -27 V-11 M9 -27 V-11 M-22 -15 H-6"/>
  <rect class="glass" x="-19" y="-32" width="10" height="10" rx="2"/>
  <rect class="iron" x="-25" y="-39" width="23" height="4" rx="2"/>
  <circle class="glass" cx="24" cy="-20" r="2.8"/>
}

view Coach() {
  <rect class="paint" x="-23" y="-34" width="46" height="24" rx="2"/>
  <path class="lining" d="M-22 -15 H22"/>
  for x in [-19, -5, 9] {
    <rect class="glass" x={x} y="-30" width="10" height="10" rx="2"/>
  }
  <path class="iron" d="M-25 -33 Q-24 -38 -16 -38 H16 Q24 -38 25 -33 Z"/>
}

view Wheel(x: Int, turn: F64) {
  <g transform="translate({x} -6) rotate({turn.round()})">
    <circle class="iron" r="6.5"/>
    <path class="lining" d="M-4.5 0 H4.5 M0 -4.5 V4.5"/>
  </g>
}

// Each puff rises from where the chimney was when it was blown.
pub view Smoke(route: Route, time: F64) {
  dying_down = journey.ease((journey.duration(route) - time) * 2.0)

  for puff in 0..puffs {
    age = time.floor_mod(seconds_per_puff) + F64(puff) * seconds_per_puff
    if age > time { continue }
    engine = pose(route, time - age, 0)
    <circle
      class="puff"
      cx={engine.point.x + 15.0 + engine.degrees * 0.65}
      cy={engine.point.y - 42.0 - age * 34.0}
      r={4.0 + age * 11.0}
      opacity={dying_down * 0.85 * (1.0 - age / (F64(puffs) * seconds_per_puff))}
    />
  }
}
