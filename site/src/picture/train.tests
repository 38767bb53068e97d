import ../cliff { Spot }
import ../line { Line }
import ../network
import ../plain_rules { Place }

const frames_a_second = 30

// Where a car stands when it's right over this spot's letter.
fn above(spot: Spot) -> Point {
  Point { x: F64(52 * spot.column), y: F64(20 * spot.depth - 20) }
}

fn is_near(a: F64, b: F64) -> Bool { (a - b).abs() < 1e-6 }

fn is_on_rail(point: Point, leg: [Spot]) -> Bool {
  any i in 1..leg.size {
    (from, to) = (above(leg[i - 1]), above(leg[i]))
    share = (point.x - from.x) / (to.x - from.x)
    0.0 <= share <= 1.0 and is_near(point.y, from.y + (to.y - from.y) * share)
  }
}

// A train that stands level on these spots, with its engine at the right.
fn standing_on(spots: [Spot]) -> List<Pose> {
  spots.sorted_by(spot => -spot.column).map(spot => Pose { point: above(spot), degrees: 0.0 })
}

fn train_at(route: Route, time: F64) -> List<Pose> {
  List.filled_by(route.puzzle.cars, car => pose(route, time, car))
}

// Watches a whole ride, a frame at a time, without asking the journey when the train should stop.
fn check_ride(opened: Line, place: Place) {
  var route = opened.start()
  for word in place.words { route.lay(word) }

  cars = opened.puzzle.cars
  var before = train_at(route, 0.0), frames_still = 0, stops = List<List<Pose>>()
  expect before == standing_on(place.legs[0][..cars])

  frames = (journey.duration(route) * F64(frames_a_second)).to_int_clamped(0, 9999)
  for frame in 1..=frames {
    now = train_at(route, F64(frame) / F64(frames_a_second))
    expect place.legs.any(leg => now.all(car => is_on_rail(car.point, leg)))
    for i, car in now {
      // The cars stay coupled, and none jumps or climbs.
      (across, down) = (car.point.x - before[i].point.x, car.point.y - before[i].point.y)
      expect is_near(car.point.x, now[0].point.x - F64(52 * i))
      expect across.abs() < 10.0 and 0.0 <= down < 4.0

      // A car tips downhill, and no more steeply than the track does.
      expect car.degrees * across >= 0.0 and car.degrees.abs() < 21.1
    }

    frames_still = if now == before { frames_still + 1 } else { 0 }
    if frames_still == frames_a_second / 3 { stops.push(now) }
    before = now
  }

  expect stops == place.legs.map(leg => standing_on(leg.last_items(cars)))
  expect train_at(route, 1e6) == before
}

test "every car stays on the rail, and the whole train stands on the ledge at each reversal" {
  set_time_limit(120s)
  opened = network.find(each(1..=line.last_number))
  ways_down = plain_rules.places(opened.puzzle).filter(place => place.is_in_valley(opened.puzzle))
  expect not ways_down.is_empty()
  for place in ways_down { check_ride(opened, place) }
}

test "halfway down a slope, a lone engine lies along the track" {
  // SHELTER takes two seconds, and each of its letters is 52 across and 20 down.
  expect pose(network.find(2).start(), 1.0, 0).degrees.round_to(1) == 21.0
}
