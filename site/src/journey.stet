// Where the train is at each moment of its descent. Times are in seconds from departure.
import ./cliff { Siding }
import ./route { Route }
import ./slope { Cars, Slope }

// The train rests this long at each buffer.
const pause = 0.5

// To shunt, the train halts while its last coach rolls along a spur, from the siding or to it. The
// engine is always at the right, so a train that backs out to the left has that coach's place at
// its far end. The spur then passes over the train, and comes down a letter beyond that place.
pub fn passes_over_train(shunt: Slope) -> Bool { shunt.heading == :left }

// Any other spur comes down right at the coach's place, which is on this letter.
const junction_letter = 3

fn roll_time(slope: Slope) -> F64 {
  if passes_over_train(slope) { 2.0 } else { 1.0 }
}

// How far a slope's shunt has got, as a share of the roll's time. A slope without one is `done`.
pub type Shunting = not_yet | rolling(share: F64) | done

// The train has run `distance` letters along the slope at index `leg`.
pub data Position { leg: Int, distance: F64, shunting: Shunting = :done }

// Car 0 is the engine, which stays at the right-hand end, so it pulls one way and pushes the other.
fn first_letter(slope: Slope, car: Int) -> Int {
  if slope.heading == :right { slope.start_cars - 1 - car } else { car }
}

fn run_length(slope: Slope) -> Int {
  slope.word.size - (if slope.heading == :right { slope.start_cars } else { slope.end_cars })
}

// The car that a shunt couples or leaves.
pub fn last_coach(slope: Slope) -> Int { max(slope.start_cars, slope.end_cars) - 1 }

// On a short word the train halts sooner, so that it has shunted before it arrives.
fn run_to_halt(slope: Slope) -> Int {
  // It halts under the spur after one letter, and leaves a letter clear beyond the coach's place.
  if passes_over_train(slope) { return min(1, slope.word.size - 2 - last_coach(slope)) }
  min(junction_letter - first_letter(slope, last_coach(slope)), run_length(slope) - 1)
}

// The letter on which a shunted car is coupled to the train, or uncoupled.
pub fn coupling(slope: Slope) -> Int { first_letter(slope, last_coach(slope)) + run_to_halt(slope) }

// The letter at which the spur meets this slope.
pub fn junction(slope: Slope) -> Int {
  coupling(slope) + (if passes_over_train(slope) { 1 } else { 0 })
}

fn time_to_run(letters: Int) -> F64 { 0.5 + 0.25 * F64(letters) }

fn run_time(slope: Slope) -> F64 {
  if slope.shunt() is none { return time_to_run(run_length(slope)) }
  halt = run_to_halt(slope)
  time_to_run(halt) + roll_time(slope) + time_to_run(run_length(slope) - halt)
}

// When the train comes to rest at the end of this leg.
pub fn arrival(route: Route, leg: Int) -> F64 {
  route.slopes[..leg + 1].sum(slope => run_time(slope) + pause) - pause
}

pub fn duration(route: Route) -> F64 { arrival(route, route.slopes.size - 1) + pause }

pub fn position(route: Route, time: F64) -> Position {
  // The train never runs off either end of its slope, by more than a rounding.
  claim 0 <= result.leg < route.slopes.size
  claim if not result.distance.is_nan() {
    0.0 <= result.distance <= F64(run_length(route.slopes[result.leg])) + 1e-9
  }

  // It's short of its halt until the car rolls, and beyond it afterward.
  spec halt_at = F64(run_to_halt(route.slopes[result.leg]))
  claim if route.slopes[result.leg].shunt() is none { result.shunting is :done }
  claim if route.slopes[result.leg].shunt() is not none and not result.distance.is_nan() {
    match result.shunting {
      :not_yet => result.distance <= halt_at + 1e-9
      :rolling(_) => result.distance == halt_at
      :done => result.distance >= halt_at
    }
  }

  var leg = 0
  while leg < route.slopes.size - 1 and time > arrival(route, leg) + pause { leg += 1 }
  (slope, time_left) = (route.slopes[leg], arrival(route, leg) - time)
  if slope.shunt() is none {
    return Position { leg, distance: eased_distance(0, run_length(slope), time_left) }
  }

  (halt, roll) = (run_to_halt(slope), roll_time(slope))
  roll_left = time_left - time_to_run(run_length(slope) - halt)
  if roll_left >= roll {
    Position { leg, distance: eased_distance(0, halt, roll_left - roll), shunting: :not_yet }
  } else if roll_left > 0.0 {
    Position { leg, distance: F64(halt), shunting: :rolling(1.0 - roll_left / roll) }
  } else {
    Position { leg, distance: eased_distance(halt, run_length(slope), time_left) }
  }
}

// Where the train is on a run from one distance to another, this long before it stops.
fn eased_distance(from: Int, to: Int, time_left: F64) -> F64 {
  proved require 0 <= from <= to <= cliff.columns
  claim result.is_nan() or F64(from) <= result <= F64(to) + 1e-9

  F64(from) + F64(to - from) * ease(1.0 - time_left / time_to_run(to - from))
}

// Goes from 0 to 1, gently at both ends.
pub fn ease(share: F64) -> F64 {
  claim result.is_nan() or 0.0 <= result <= 1.0 + 1e-12

  x = share.clamp(0.0, 1.0)
  x * x * (3.0 - 2.0 * x)
}

// The last leg whose shunt, if any, has taken effect. A rolling car counts with the train.
fn Position.shunted_leg(self, route: Route) -> Int {
  match @shunting {
    :not_yet => @leg - 1
    :rolling(_) if route.slopes[@leg].shunt() == :leave => @leg - 1
    else => @leg
  }
}

pub fn Position.cars(self, route: Route) -> Cars { route.slopes[@shunted_leg(route)].end_cars }

pub fn Position.sidings(self, route: Route) -> List<Siding?> {
  route.sidings_after(@shunted_leg(route))
}

// Which letter of the slope a car's place in the train is over.
pub fn Position.of_car(self, route: Route, car: Int) -> F64 {
  @distance + F64(first_letter(route.slopes[@leg], car))
}

// Whatever the time, no car is beyond the first or the last letter of the word that it's on.
pub proof fn every_car_is_over_its_word(route: Route, time: F64, car: Int) {
  claim if position(route, time) returns at
      and 0 <= car < at.cars(route)
      and not at.distance.is_nan() {
    0.0 <= at.of_car(route, car) <= F64(route.slopes[at.leg].word.size - 1) + 1e-6
  }

  at = position(route, time)
  slope = route.slopes[at.leg]
  if car < 0 or car >= at.cars(route) or at.distance.is_nan() { return }

  // The train is between these whole distances, and the car is over the word at both.
  is_short_of_halt = slope.shunt() is not none and at.shunting is not :done
  is_past_halt = slope.shunt() is not none and at.shunting is not :not_yet
  least = if is_past_halt { run_to_halt(slope) } else { 0 }
  most = if is_short_of_halt { run_to_halt(slope) } else { run_length(slope) }
  first = first_letter(slope, car)
  sum_stays_between(at.distance, least, most, first, slope.word.size - 1)
}

proof fn sum_stays_between(distance: F64, least: Int, most: Int, first: Int, last: Int) {
  require 0 <= least <= most <= cliff.columns,
    -1 <= first <= 2,
    0 <= least + first,
    most + first <= last <= cliff.columns
  require F64(least) <= distance <= F64(most) + 1e-9

  claim 0.0 <= distance + F64(first) <= F64(last) + 1e-6
}

// Whatever the time, the train and the sidings have as many cars between them as at the start.
pub proof fn no_car_is_made_or_lost(route: Route, time: F64) {
  claim if position(route, time) returns at and at.sidings(route) returns sidings {
    at.cars(route) + sidings.count(siding => siding == :spare)
      == route.puzzle.cars + route.puzzle.cliff.ledges.count(ledge => ledge.siding == :spare)
  }
}
