// Track may pass in front of a ledge, so someone whom the train leaves behind can be in its way.
// They duck out of sight until it has gone by.
import ../journey
import ../route { Route }
import ./geometry { Point }
import ./passengers { person_height, person_width }
import ./train { Pose, car_height, car_length }

// No car goes more than ten units in this time, so none can cross the margin between two looks.
const seconds_per_look = 1.0 / 30.0
const margin = 5.0

const seconds_to_duck = 0.3

// They're out of sight between these times. If the train ends its ride just under their ledge,
// they then stand on a trunk of this height, to be clear of its roof.
pub data Shelter { from: F64, until: F64, trunk: F64 }

// This is none for someone who can stay where they are for the whole ride.
pub fn Shelter.needed_at(feet: Point, route: Route) -> Shelter? {
  if not route.has_arrived() { return none }
  parked_at = journey.arrival(route, route.slopes.size - 1)
  looks = (parked_at / seconds_per_look).ceil().to_int() else panic("a ride has an end")
  close_calls = List
    .filled_by(looks + 1, look => F64(look) * seconds_per_look)
    .filter(time => is_train_near(feet, route, time))

  roof = train.pose(route, parked_at, 0).point.y - car_height
  Shelter {
    from: (try close_calls.first()) - seconds_per_look,
    until: min((try close_calls.last()) + seconds_per_look, parked_at),
    trunk: if is_train_near(feet, route, parked_at) { feet.y - roof + margin } else { 0.0 },
  }
}

fn is_train_near(feet: Point, route: Route, time: F64) -> Bool {
  any car in 0..journey.position(route, time).cars(route) {
    is_near(feet, train.pose(route, time, car))
  }
}

// This compares the upright boxes around the two.
fn is_near(feet: Point, car: Pose) -> Bool {
  (sin, cos) = (car.degrees.to_radians().sin(), car.degrees.to_radians().cos())
  across = car.point.x + car_height / 2.0 * sin - feet.x
  down = car.point.y - car_height / 2.0 * cos - (feet.y - person_height / 2.0)
  across.abs() < (car_length * cos + car_height * sin.abs() + person_width) / 2.0 + margin
    and down.abs() < (car_length * sin.abs() + car_height * cos + person_height) / 2.0 + margin
}

// How someone is drawn: how much of them shows, from 0 to 1, and how far above their ledge.
pub data Stance { share: F64 = 1.0, lift: F64 = 0.0 }

pub fn Shelter.stance(self, time: F64) -> Stance {
  Stance {
    share: journey.ease(max(@from - time, time - @until) / seconds_to_duck),
    lift: if time > @until { @trunk } else { 0.0 },
  }
}
