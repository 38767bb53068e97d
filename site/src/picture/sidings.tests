import test_tabs { BrowserTab, css, wait }
import ../cliff { Spot }
import ../line
import ../network
import ../plain_rules
import ../playing { lay, open_muted, ride, stamps }
import ../solver
import ./geometry { Point, center }
import ./measuring { Extent, buffers }
import ./passengers { people_waiting }

// What Shunter's Drop shows on its sidings, from the top down. Each has to agree with its board.
fn shown(tab: BrowserTab) -> Text {
  ["442 18", "156 98", "520 198"]
    .map(place => {
      siding = ".siding[transform='translate({place})']"
      board = tab.texts(css("{siding} .board")).join("")
      expect tab.count(css("{siding} .spare-car")) == if board == "SPARE" { 1 } else { 0 }
      board
    })
    .join(" ")
}

test "the ride gains a car and leaves one, and riding again starts as the first did"
    with test_tabs {
  set_time_limit(120s)
  tab = open_muted("/?line=1000")
  lay(tab, "+REPEATED DETERMINES -SENSIBLE")
  expect tab.count(css(".spur")) == 2
  tab.set_frame_rate(20)
  for button in ["Send the train", "Ride again"] {
    tab.click(button)
    expect tab.count(css(".car")) == 2 and shown(tab) == "SPARE SPARE EMPTY"

    // These look in the middle of each rest, and then once the ride is over.
    always(
      () => tab.count(css(".car, .spare-car")) == 4,
      () => {
        for (time, engine, cars, sidings) in [
          (2000ms, "468 60", 2, "SPARE SPARE EMPTY"),
          (4750ms, "208 140", 3, "EMPTY SPARE EMPTY"),
          (2750ms, "572 240", 3, "EMPTY SPARE EMPTY"),
          (6000ms, "260 320", 2, "EMPTY SPARE SPARE"),
        ] {
          wait(time)
          expect tab.attribute(css(".engine"), "transform") == "translate({engine})"
          expect tab.count(css(".car")) == cars and shown(tab) == sidings
        }
      },
    )

    expect tab.texts(css(".ticket p")) == ["3 words laid · 0 of 2 passengers"]
    expect stamps(tab) == "Arrived, Express"
  }
}

test "passengers who boarded before a car was left still get off in the valley" with test_tabs {
  for number in network.uncharted_with_yards() {
    puzzle = network.find(number).puzzle
    waiting = puzzle.cliff.ledges.count(ledge => ledge.has_passenger)
    way_down = plain_rules.ways_down(puzzle).first_where(place => {
      place.passengers(puzzle) == waiting and place.cars() < place.trains[place.trains.size - 2]
    }) else continue

    tab = open_muted("/?line={number}")
    lay(tab, way_down.moves())
    ride(tab)
    expect tab.count(css(".delivered")) == waiting and stamps(tab) == "Arrived, All aboard"
    return
  }

  panic("no line leaves a car after its last passenger")
}

// A thing on the cliff that reaches this far to each side of a spot, above it and below it.
fn around(spot: Spot, side: F64, above: F64, below: F64) -> Extent {
  Point { x, y } = center(spot)
  Extent { left: x - side, right: x + side, top: y - above, bottom: y + below }
}

test "wherever the track goes, no letter, rock, ledge, buffer or passenger covers a siding's car" {
  set_time_limit(120s)
  opened = network.find(each(1000..=line.last_number))
  face = opened.puzzle.cliff
  cars = face.ledges.filter(ledge => ledge.siding is not none).map(yard => {
    Point { x, y } = spur.stand(yard)
    Extent { left: x - 25.0, right: x + 25.0, top: y - 39.0, bottom: y }
  })

  var terrain = face.rocks.map(rock => around(rock, 26.0, 20.0, 16.0))
  for ledge in face.ledges {
    for column in ledge.from..=ledge.to {
      terrain.push(around(Spot { column, depth: ledge.depth }, 34.0, -16.0, 41.0))
    }
  }

  for route in solver.routes_from(opened.start()) {
    letters = route.last().spots.map(spot => around(spot, 26.0, 22.0, 17.0))
    for thing in terrain + letters + people_waiting(route) + buffers(route) {
      expect not cars.any(car => car.overlaps(thing))
    }
  }
}
