// Where the train is at each moment of its descent. Times are in seconds from departure.
import ./cliff
import ./route { Route }
import ./slope { Slope }

// The train rests this long at each buffer.
const pause = 0.5

// The train has run `distance` letters along the slope at index `leg`.
pub data Position { leg: Int, distance: F64 }

fn run_length(slope: Slope, cars: Int) -> F64 { F64(slope.word.size - cars) }

fn run_time(slope: Slope, cars: Int) -> F64 { 0.5 + 0.25 * run_length(slope, cars) }

// When the train comes to rest at the end of this leg.
pub fn arrival(route: Route, leg: Int) -> F64 {
  route.slopes[..leg + 1].sum(slope => run_time(slope, route.puzzle.cars) + pause) - pause
}

pub fn duration(route: Route) -> F64 { arrival(route, route.slopes.size - 1) + pause }

pub fn position(route: Route, time: F64) -> Position {
  // The train never runs off either end of its slope, by more than a rounding.
  claim 0 <= result.leg < route.slopes.size
  claim if not result.distance.is_nan() {
    0.0 <= result.distance <= F64(route.slopes[result.leg].word.size - route.puzzle.cars) + 1e-9
  }

  var leg = 0
  while leg < route.slopes.size - 1 and time > arrival(route, leg) + pause { leg += 1 }
  (slope, cars) = (route.slopes[leg], route.puzzle.cars)
  share = 1.0 - (arrival(route, leg) - time) / run_time(slope, cars)
  Position { leg, distance: eased_distance(slope.word.size - cars, share) }
}

fn eased_distance(letters: Int, share: F64) -> F64 {
  proved require 0 <= letters <= cliff.columns
  claim result.is_nan() or 0.0 <= result <= F64(letters) + 1e-9

  F64(letters) * ease(share)
}

// Goes from 0 to 1, gently at both ends.
pub fn ease(share: F64) -> F64 {
  claim result.is_nan() or 0.0 <= result <= 1.0 + 1e-12

  x = share.clamp(0.0, 1.0)
  x * x * (3.0 - 2.0 * x)
}

// Which letter of the slope a car is over. Car 0 is the engine, which stays at the right-hand end,
// so it pulls one way and pushes the other.
pub fn Position.of_car(self, route: Route, car: Int) -> F64 {
  @distance
    + F64(if route.slopes[@leg].heading == :right { route.puzzle.cars - 1 - car } else { car })
}

// Whatever the time, no car is beyond the first or the last letter of the word that it's on.
pub proof fn every_car_is_over_its_word(route: Route, time: F64, car: Int) {
  require 0 <= car < route.puzzle.cars

  claim if position(route, time) returns at and not at.distance.is_nan() {
    0.0 <= at.of_car(route, car) <= F64(route.slopes[at.leg].word.size - 1) + 1e-6
  }
}
