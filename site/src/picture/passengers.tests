import test_tabs { BrowserTab, css, wait }
import ../line
import ../network
import ../playing { lay, open_muted, ride, stamps }
import ../solver
import ./scenery
import ./spur

fn are_apart(tab: BrowserTab, people: Str, things: Str) -> Bool {
  boxes = tab.bounding_boxes(css(things))
  tab.bounding_boxes(css(people)).all(person => not boxes.any(box => box.overlaps(person)))
}

test "on line 8, no passenger covers a buffer stop" with test_tabs {
  tab = open_muted("/?line=8")
  lay(tab, "NORMAL LAVENDER REWRITTEN")
  wait(5s)
  expect tab.count(css(".waiting")) == 3 and are_apart(tab, ".person", ".buffer")
}

test "on line 8, the passengers get off clear of the houses" with test_tabs {
  tab = open_muted("/?line=8")
  lay(tab, "NORMAL LAVENDER REWRITTEN NEPHEW WEASEL LEMON NOTICE")
  ride(tab)
  wait(5s)
  expect tab.count(css(".delivered")) == 3 and are_apart(tab, ".person", ".roof, .wall, .buffer")
}

test "on the page, no car is drawn through anyone who's waiting" with test_tabs {
  set_time_limit(120s)
  (number, words, left_behind, earned) = each(
    (1, "REWARD DRIFTING GNOCCHI", 2, "Arrived, Express"),
    (1, "REWARD DRIVER RELAY YAWNING", 0, "Arrived, All aboard"),
    (1027, "BISCUIT TORCHES +STANDARD -DREAM", 2, "Arrived, Express"),
  )
  tab = open_muted("/?line={number}")
  passengers = tab.count(css(".waiting"))
  lay(tab, words)
  expect tab.count(css(".waiting")) == passengers
  tab.set_frame_rate(8)
  tab.click("Send the train")
  while tab.is_visible("Skip to the valley") {
    wait(125ms)
    expect tab.count(css(".waiting")) == 0 or are_apart(tab, ".waiting", ".car")
  }

  expect tab.count(css(".waiting")) == left_behind and stamps(tab) == earned
  expect tab.count(css(".delivered")) == passengers - left_behind
}

// The room that something takes up in the picture, with its outline.
data Extent { left: F64, right: F64, top: F64, bottom: F64 }

fn Extent.overlaps(self, other: Extent) -> Bool {
  @left < other.right and other.left < @right and @top < other.bottom and other.top < @bottom
}

// This includes the height of a hop.
fn person_at(feet: Point) -> Extent {
  Extent { left: feet.x - 9.0, right: feet.x + 9.0, top: feet.y - 41.0, bottom: feet.y }
}

fn buffers(route: Route) -> List<Extent> {
  route.slopes.map(slope => {
    (x, y) = (F64(52 * slope.end().column), F64(20 * slope.end().depth))
    left = if slope.heading == :right { x + 12.0 } else { x - 30.0 }
    Extent { left, right: left + 18.0, top: y - 32.0, bottom: y - 2.0 }
  })
}

test "wherever the track goes on any line, passengers are clear of the buffers and houses" {
  set_time_limit(120s)
  opened = network.find(each(1..=line.last_number))
  stops = opened.puzzle.cliff.ledges.filter(ledge => ledge.has_passenger)
  floor = F64(20 * opened.puzzle.cliff.valley_depth + 16)

  // Someone who's anywhere above a house would seem to be on its roof.
  houses = scenery.houses.map(((x, y)) => Extent {
    left: F64(x - 19),
    right: F64(x + 19),
    top: floor,
    bottom: floor + F64(y),
  })

  for route in solver.routes_from(opened.start()) {
    var taken = buffers(route) + houses
    for ledge in stops {
      feet = waiting_place(route, ledge)
      expect feet.y == F64(20 * ledge.depth + 16)
      expect not taken.any(thing => thing.overlaps(person_at(feet)))
    }

    if not route.has_arrived() { continue }
    for number in 0..stops.size {
      // The meadow is dry here, between the cliff's foot and the river.
      feet = delivered_place(route, number)
      expect 0.0 <= feet.x <= 624.0 and floor < feet.y < floor + 50.0
      expect not taken.any(thing => thing.overlaps(person_at(feet)))
      taken.push(person_at(feet))
    }
  }
}

// A thing on the cliff that reaches this far to each side of a spot, above it and below it.
fn around(spot: Spot, side: F64, above: F64, below: F64) -> Extent {
  Point { x, y } = center(spot)
  Extent { left: x - side, right: x + side, top: y - above, bottom: y + below }
}

test "wherever the track goes, no letter, rock, ledge, buffer or passenger covers a siding's car" {
  set_time_limit(120s)
  opened = network.find(each(1000..=line.last_number))
  face = opened.puzzle.cliff
  cars = face.ledges.filter(ledge => ledge.siding is not none).map(yard => {
    Point { x, y } = spur.stand(yard)
    Extent { left: x - 25.0, right: x + 25.0, top: y - 39.0, bottom: y }
  })

  var terrain = face.rocks.map(rock => around(rock, 26.0, 20.0, 16.0))
  for ledge in face.ledges {
    for column in ledge.from..=ledge.to {
      terrain.push(around(Spot { column, depth: ledge.depth }, 34.0, -16.0, 41.0))
    }
  }

  for route in solver.routes_from(opened.start()) {
    letters = route.last().spots.map(spot => around(spot, 26.0, 22.0, 17.0))
    people = face.ledges
      .filter(ledge => ledge.has_passenger)
      .map(ledge => person_at(waiting_place(route, ledge)))
    for thing in terrain + letters + people + buffers(route) {
      expect not cars.any(car => car.overlaps(thing))
    }
  }
}
