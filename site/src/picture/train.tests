import ../cliff { Ledge, Spot }
import ../line
import ../network
import ../plain_rules { Place }
import ../puzzle { Puzzle }
import ../sample { route_on }
import ./measuring { spares_at, train_at }

const frames_a_second = 30

// Where a car stands when it's right over this spot's letter.
fn above(spot: Spot) -> Point {
  Point { x: F64(52 * spot.column), y: F64(20 * spot.depth - 20) }
}

fn is_near(a: F64, b: F64) -> Bool { (a - b).abs() < 1e-6 }

fn is_on_rail(point: Point, leg: [Spot]) -> Bool {
  any i in 1..leg.size {
    (from, to) = (above(leg[i - 1]), above(leg[i]))
    share = (point.x - from.x) / (to.x - from.x)
    0.0 <= share <= 1.0 and is_near(point.y, from.y + (to.y - from.y) * share)
  }
}

// A train that stands level on these spots, with its engine at the right.
fn standing_on(spots: [Spot]) -> List<Pose> {
  spots.sorted_by(spot => -spot.column).map(spot => Pose { point: above(spot), degrees: 0.0 })
}

// A car that stands on this yard's siding.
fn parked_at(yard: Ledge) -> Pose {
  Pose {
    point: Point { x: F64(26 * (yard.from + yard.to)), y: F64(20 * yard.depth - 62) },
    degrees: 0.0,
  }
}

fn is_close(a: Pose, b: Pose) -> Bool {
  (a.point.x - b.point.x).abs() < 10.0 and (a.point.y - b.point.y).abs() < 10.0
}

// The cars stay coupled and on one rail, and none jumps or climbs.
fn check_running(now: [Pose], before: [Pose], place: Place) {
  expect place.legs.any(leg => now.all(car => is_on_rail(car.point, leg)))
  for i, car in now {
    (across, down) = (car.point.x - before[i].point.x, car.point.y - before[i].point.y)
    expect is_near(car.point.x, now[0].point.x - F64(52 * i))
    expect across.abs() < 10.0 and 0.0 <= down < 4.0

    // A car tips downhill, and no more steeply than the track does.
    expect car.degrees * across >= 0.0 and car.degrees.abs() < 21.1
  }
}

fn is_rolling(route: Route, time: F64) -> Bool {
  journey.position(route, time).shunting is :rolling(_)
}

// Watches a whole ride, a frame at a time, without asking the journey when the train should stop.
fn check_ride(puzzle: Puzzle, place: Place) {
  route = route_on(puzzle, place.moves())
  var before = train_at(route, 0.0), spares_before = spares_at(route, 0.0), was_rolling = false
  var frames_still = 0, stops = List<List<Pose>>(), rolls = 0
  expect before == standing_on(place.legs[0][..puzzle.cars])
  expect spares_before == puzzle.cliff.ledges.filter(ledge => ledge.siding == :spare).map(parked_at)

  frames = (journey.duration(route) * F64(frames_a_second)).to_int_clamped(0, 9999)
  for frame in 1..=frames {
    time = F64(frame) / F64(frames_a_second)
    (now, spares, rolling) =
      (train_at(route, time), spares_at(route, time), is_rolling(route, time))
    if rolling or was_rolling {
      // Just one car is on the move. It comes from somewhere and goes somewhere, the right way up.
      (all, all_before) = (now + spares, before + spares_before)
      expect all.size == all_before.size
      expect all.all(
        car => all_before.any(other => is_close(car, other)) and car.degrees.abs() < 70.0
      )
      expect all_before.all(car => all.any(other => is_close(car, other)))
      if rolling and was_rolling { expect now[..now.size - 1] == before[..now.size - 1] }
      if not was_rolling { rolls += 1 }
    } else {
      expect now.size == before.size and spares == spares_before
      check_running(now, before, place)
    }

    frames_still = if now == before { frames_still + 1 } else { 0 }
    if frames_still == frames_a_second / 3 { stops.push(now) }
    (before, spares_before, was_rolling) = (now, spares, rolling)
  }

  expect stops
    == List.filled_by(place.legs.size, i => standing_on(place.legs[i].last_items(place.trains[i])))
  expect train_at(route, 1e6) == before
  expect rolls == place.moves().bytes.count(sign => sign is '+' | '-')
  expect spares_before
    == puzzle.cliff.ledges.filter(ledge => place.spares.has(ledge)).map(parked_at)
}

test "cars stay on the rail or roll to and from a siding, and all stand on the ledge at each reversal" {
  set_time_limit(120s)
  puzzle = network.find(each(1..=line.last_number)).puzzle
  ways_down = plain_rules.ways_down(puzzle)
  expect not ways_down.is_empty()
  for place in ways_down { check_ride(puzzle, place) }
}

test "halfway down a slope, a lone engine lies along the track" {
  // SHELTER takes two seconds, and each of its letters is 52 across and 20 down.
  expect pose(network.find(2).start(), 1.0, 0).degrees.round_to(1) == 21.0
}
