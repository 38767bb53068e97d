import test_tabs { BrowserTab, css, wait }
import ../line
import ../network
import ../playing { lay, open_muted, ride, stamps }
import ../solver
import ./measuring { Extent, buffers, person_at, spares_at, train_at }
import ./scenery
import ./train { Pose }

fn are_apart(tab: BrowserTab, people: Str, things: Str) -> Bool {
  boxes = tab.bounding_boxes(css(things))
  tab.bounding_boxes(css(people)).all(person => not boxes.any(box => box.overlaps(person)))
}

test "on line 8, no passenger covers a buffer stop" with test_tabs {
  tab = open_muted("/?line=8")
  lay(tab, "NORMAL LAVENDER REWRITTEN")
  wait(5s)
  expect tab.count(css(".waiting")) == 3 and are_apart(tab, ".person", ".buffer")
}

test "on line 8, the passengers get off clear of the houses" with test_tabs {
  tab = open_muted("/?line=8")
  lay(tab, "NORMAL LAVENDER REWRITTEN NEPHEW WEASEL LEMON NOTICE")
  ride(tab)
  wait(5s)
  expect tab.count(css(".delivered")) == 3 and are_apart(tab, ".person", ".roof, .wall, .buffer")
}

test "on the page, no car is drawn through anyone who's waiting" with test_tabs {
  set_time_limit(120s)
  (number, words, left_behind, earned) = each(
    (1, "REWARD DRIFTING GNOCCHI", 2, "Arrived, Express"),
    (1, "REWARD DRIVER RELAY YAWNING", 0, "Arrived, All aboard"),
    (1027, "BISCUIT TORCHES +STANDARD -DREAM", 2, "Arrived, Express"),
  )
  tab = open_muted("/?line={number}")
  passengers = tab.count(css(".waiting"))
  lay(tab, words)
  expect tab.count(css(".waiting")) == passengers
  tab.set_frame_rate(8)
  tab.click("Send the train")
  while tab.is_visible("Skip to the valley") {
    wait(125ms)
    expect tab.count(css(".waiting")) == 0 or are_apart(tab, ".waiting", ".car")
  }

  expect tab.count(css(".waiting")) == left_behind and stamps(tab) == earned
  expect tab.count(css(".delivered")) == passengers - left_behind
}

test "someone whom the train stops just under is still in sight, on a trunk" with test_tabs {
  tab = open_muted("/?line=5")
  passengers = tab.count(css(".waiting"))
  lay(tab, "STALLION NOTATION NOTABLE ELEVATES")
  expect tab.count(css(".trunk")) == 0
  ride(tab)
  expect tab.count(css(".trunk")) == 1 and are_apart(tab, ".waiting", ".car")
  expect tab.count(css(".waiting[opacity='1'], .delivered")) == passengers
}

test "wherever the track goes on any line, passengers are clear of the buffers and houses" {
  set_time_limit(120s)
  opened = network.find(each(1..=line.last_number))
  stops = opened.puzzle.cliff.ledges.filter(ledge => ledge.has_passenger)
  floor = F64(20 * opened.puzzle.cliff.valley_depth + 16)

  // Someone who's anywhere above a house would seem to be on its roof.
  houses = scenery.houses.map(((x, y)) => Extent {
    left: F64(x - 19),
    right: F64(x + 19),
    top: floor,
    bottom: floor + F64(y),
  })

  for route in solver.routes_from(opened.start()) {
    var taken = buffers(route) + houses
    for ledge in stops {
      feet = Traveler(route, ledge).feet
      expect feet.y == F64(20 * ledge.depth + 16)
      expect not taken.any(thing => thing.overlaps(person_at(feet)))
    }

    if not route.has_arrived() { continue }
    for number in 0..stops.size {
      // The meadow is dry here, between the cliff's foot and the river.
      feet = delivered_place(route, number)
      expect 0.0 <= feet.x <= 624.0 and floor < feet.y < floor + 50.0
      expect not taken.any(thing => thing.overlaps(person_at(feet)))
      taken.push(person_at(feet))
    }
  }
}

// Whether a car, from its wheels to its roof and with the ends of its chassis, meets a person. Two
// boxes are apart if there's a gap between them along a side of either.
fn runs_into(car: Pose, person: Extent) -> Bool {
  (across, down) = ((person.left + person.right) / 2.0, (person.top + person.bottom) / 2.0)
  if (across - car.point.x).abs() > 90.0 or (down - car.point.y).abs() > 90.0 { return false }
  [0.0, 90.0, car.degrees, car.degrees + 90.0].all(degrees => {
    (along, turn) = (degrees.to_radians(), (degrees - car.degrees).to_radians())
    gap = (across - car.point.x) * along.cos()
      + (down - car.point.y) * along.sin()
      + 19.5 * turn.sin()
    car_reach = 27.0 * turn.cos().abs() + 20.0 * turn.sin().abs()
    gap.abs() < car_reach + 9.0 * along.cos().abs() + 20.5 * along.sin().abs()
  })
}

const level_car = Pose { point: Point { x: 0.0, y: 0.0 }, degrees: 0.0 }

expect runs_into(level_car, person_at(Point { x: 35.0, y: -38.0 }))
expect runs_into(level_car, person_at(Point { x: -35.0, y: 40.0 }))
expect not runs_into(level_car, person_at(Point { x: 37.0, y: 0.0 }))
expect not runs_into(level_car, person_at(Point { x: 0.0, y: -41.0 }))

fn check_ride(route: Route) {
  // The last frame is the one that stays on the screen.
  end = journey.duration(route)
  frames = (end * 47.0).to_int_clamped(1, 9999)
  film = List.filled_by(frames + 1, frame => {
    time = end * (F64(frame) / F64(frames))
    (time, train_at(route, time) + spares_at(route, time))
  })

  for ledge in route.puzzle.cliff.ledges.filter(ledge => ledge.has_passenger) {
    traveler = Traveler(route, ledge)
    (feet, cover) = (traveler.feet, traveler.shelter(route))
    stop = route.slopes.find_where(slope => ledge.holds(slope.end()))
    for (time, cars) in film {
      if stop is some(leg) and time > journey.arrival(route, leg) + 0.2 { break }
      stance = cover?.stance(time) else Stance {}
      person = person_at(Point { ..feet, y: feet.y - stance.lift })
      expect stance.share == 0.0 or not cars.any(car => runs_into(car, person))

      // Everyone is on their ledge before the ride, and whoever is left is in sight after it.
      if time == 0.0 { expect stance == Stance { share: 1.0, lift: 0.0 } }
      if time == end {
        expect stance.share == 1.0 and 0.0 <= stance.lift <= 40.0
        expect not buffers(route).any(buffer => buffer.overlaps(person))
      }
    }
  }
}

test "on every way down any line, no car is ever drawn through anyone who's waiting" {
  set_time_limit(120s)
  opened = network.find(each(1..=line.last_number))
  for route in solver.routes_from(opened.start()) {
    if route.has_arrived() { check_ride(route) }
  }
}

// For the tests of what else is on the cliff.
pub fn people_waiting(route: Route) -> List<Extent> {
  route.puzzle.cliff.ledges
    .filter(ledge => ledge.has_passenger)
    .map(ledge => person_at(Traveler(route, ledge).feet))
}
