// A shunted car has to get between its siding and the train without going through anything.
import test_tabs { BrowserTab, css, wait }
import ../network
import ../plain_rules
import ../playing { lay, open_muted }
import ../route { Route }
import ../sample { route_on }
import ./measuring { spares_at, train_at }

// Where the box around a car, from its wheels to its roof, begins and ends along a direction.
fn extent(car: Pose, degrees: F64) -> (F64, F64) {
  (along, turn) = (degrees.to_radians(), (degrees - car.degrees).to_radians())
  middle = car.point.x * along.cos() + car.point.y * along.sin() - 19.0 * turn.sin()
  reach = 24.0 * turn.cos().abs() + 19.0 * turn.sin().abs()
  (middle - reach, middle + reach)
}

// How far two cars' boxes go into one another, which is negative if they're apart.
fn overlap(a: Pose, b: Pose) -> F64 {
  [a.degrees, a.degrees + 90.0, b.degrees, b.degrees + 90.0]
      .map(degrees => {
        ((a_from, a_to), (b_from, b_to)) = (extent(a, degrees), extent(b, degrees))
        min(a_to - b_from, b_to - a_from)
      })
      .min()
    else panic("there are four directions")
}

fn car_at(x: F64, y: F64, degrees: F64) -> Pose { Pose { point: Point { x, y }, degrees } }

expect overlap(car_at(0.0, 0.0, 0.0), car_at(52.0, 0.0, 0.0)).round() == -4.0
expect overlap(car_at(0.0, 0.0, 0.0), car_at(0.0, -30.0, 0.0)).round() == 8.0
expect overlap(car_at(0.0, 0.0, 0.0), car_at(-52.0, -19.0, 90.0)).round() == 10.0

// A car is rounder than its box. The boxes' corners overlap by up to this much where the roofs of
// coupled cars touch at the foot of any slope, and where the train passes under a spare car.
const corner = 8.5

fn are_apart(cars: [Pose]) -> Bool {
  every j in 0..cars.size {
    every i in 0..j { overlap(cars[i], cars[j]) < corner }
  }
}

fn check_cars(route: Route, time: F64) {
  (cars, spares) = (train_at(route, time), spares_at(route, time))
  expect are_apart(cars + spares)

  // A car that rolls over the train doesn't even touch it.
  at = journey.position(route, time)
  if at.shunting is :rolling(_) and route.slopes[at.leg].heading == :left {
    rolling = cars[cars.size - 1]
    expect (cars[..cars.size - 1] + spares).all(other => overlap(rolling, other) < 0.0)
  }
}

test "on every way down a line with yards, no car is ever drawn through another" {
  set_time_limit(120s)
  puzzle = network.find(each(1000..=1099)).puzzle
  for place in plain_rules.ways_down(puzzle) {
    route = route_on(puzzle, place.moves())
    for frame in 0..=(journey.duration(route) * 60.0).to_int_clamped(0, 9999) {
      check_cars(route, F64(frame) / 60.0)
    }
  }
}

test "wherever a shunt can be laid, its spur crosses no rock" {
  set_time_limit(120s)
  puzzle = network.find(each(1000..=1099)).puzzle
  for place in plain_rules.places(puzzle) {
    slope = route_on(puzzle, place.moves()).last()
    if slope.shunt() is none { continue }
    for step in 0..=50 {
      Point { x, y } = Spur(puzzle.cliff, slope).pose(F64(step) / 50.0).point

      // A crag is 52 wide, and reaches 19 above its spot and 16 below.
      expect not puzzle.cliff.rocks.any(
        rock => (x - F64(52 * rock.column)).abs() < 26.0 and -19.0 < y - F64(20 * rock.depth) < 16.0
      )
    }
  }
}

// The numbers in an element's transform, such as "translate(468 60)".
fn transform(tab: BrowserTab, selector: Str) -> List<F64> {
  text = tab.attribute(css(selector), "transform") else panic("it has no transform")
  numbers = text.cut('(').1?.strip_suffix(")") else panic("it has no parentheses")
  numbers.words().list().map(number => number.to_float() else panic("that's no number"))
}

// The train's cars from the engine back, as the page has them.
fn drawn_train(tab: BrowserTab) -> List<Pose> {
  [".engine", ".car:has(+ .engine)", ".car:has(+ .car + .engine)"][..tab.count(css(".car"))].map(
    car => {
      place = transform(tab, car)
      car_at(place[0], place[1], transform(tab, "{car} > g")[0])
    }
  )
}

test "on the page, a car is coupled and left over the top of a train that backs out to the left"
    with test_tabs {
  set_time_limit(120s)
  tab = open_muted("/?line=1000")
  lay(tab, "+REPEATED DETERMINES -SENSIBLE")
  for course in [
    "M442 18 L353.6 18 C316.2 18 297.4 105.6 260 120",
    "M520 198 L457.6 198 C420.2 198 401.4 265.6 364 280",
  ] {
    expect tab.count(css(".spur .metal[d='{course}']")) == 1
  }

  tab.set_frame_rate(20)
  tab.click("Send the train")
  var passes = 0, was_overhead = false
  while tab.is_visible("Skip to the valley") {
    wait(50ms)
    cars = drawn_train(tab)
    expect are_apart(cars)
    is_overhead = cars.size == 3 and cars[2].point.x > cars[1].point.x
    if is_overhead and not was_overhead { passes += 1 }
    was_overhead = is_overhead
  }

  expect passes == 2 and tab.count(css(".car")) == 2
}
