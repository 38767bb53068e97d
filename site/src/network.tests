import ./move { Shunt }
import ./pegs
import ./plain_rules { is_on }
import ./sample { written }
import ./solver
import ./spelling
import ./stamps { Stamp, Targets }

const settings: List<(Shunt?, Int)> = [(none, 0), (:couple, 1), (:leave, -1)]

// The answers here come from the plain rules, and not from the solver that picked the puzzle.
fn check_against_plain_rules(found: Line) {
  puzzle = found.puzzle
  (places, routes) = (plain_rules.places(puzzle), solver.routes_from(found.start()))
  expect routes.map(route => written(route.moves())) == places.map(place => place.moves())
  for i, place in places {
    route = routes[i]
    expect route.slopes.map(slope => slope.spots) == place.legs
    expect route.next_letters() == place.next_letters(puzzle)
    expect route.is_dead_end() == place.is_dead_end(puzzle)
    expect route.passengers() == place.passengers(puzzle)
    expect route.slopes.map(slope => Int(slope.end_cars)) == place.trains
    expect (route.lever() is none) == (place.yard(puzzle) is none)
    for (shunt, gain) in settings {
      expect route.allows(shunt) == place.gains(puzzle).has(gain)
      if not route.allows(shunt) { continue }
      marked = pegs.ahead_of(route, shunt).filter(peg => peg.has_ledge)
      expect marked.map(peg => peg.length) == place.lengths_that_fit(puzzle, gain: gain)
    }

    // The train never stands astride two ledges, where just one of them would count as a stop.
    train = route.last().spots.last_items(place.cars())
    for ledge in puzzle.cliff.ledges {
      expect train.any(spot => is_on(spot, ledge)) == train.all(spot => is_on(spot, ledge))
    }
  }

  ways_down = plain_rules.ways_down(puzzle)
  fewest_words = ways_down.map(place => place.words.size).min() else panic("there's no way down")
  passengers = puzzle.cliff.ledges.count(ledge => ledge.has_passenger)
  expect found.targets() == Targets { fewest_words, passengers }
  expect ways_down.any(place => place.passengers(puzzle) == passengers)

  yards = puzzle.cliff.ledges.count(ledge => ledge.siding is not none)
  expect has_yards(found.number) == (found.number >= 1000)
  if found.number < 1000 {
    expect yards == 0
    return
  }

  // All aboard takes a shunt, and the ways down don't all end with the same train.
  full = ways_down.filter(place => place.passengers(puzzle) == passengers)
  expect yards >= 2 and full.all(place => place.trains.any(cars => cars != puzzle.cars))
  expect Set.of(ways_down.map(place => place.cars())).size >= 2
}

fn check_line(number: LineNumber) {
  found = find(number)
  check_against_plain_rules(found)
  (puzzle, targets) = (found.puzzle, found.targets())
  descents = solver.descents(found.start())
  expect found.number == number and targets.passengers >= 2
  if is_uncharted(number) { expect uncharted_recipe(number).cars == puzzle.cars }
  expect Stamp.all.all(stamp => descents.any(descent => targets.awards(stamp, descent)))

  // The rules count bytes, and the page draws a plate for each.
  for word in puzzle.words + [puzzle.opening] {
    expect word.bytes.all(letter => letter is 'A'..='Z')
  }

  // Without yards, no word could follow another with more reversed letters than there are cars.
  for word in puzzle.words {
    others = (puzzle.words + [puzzle.opening]).filter(other => other != word)
    expect others.size == puzzle.words.size
    expect number >= 1000 or not others.any(other => spelling.follows(word, other, puzzle.cars + 1))
  }

  // A rock is drawn two steps tall, so track just above or below one would seem to cross it.
  for route in solver.routes_from(found.start()) {
    for spot in route.last().spots {
      expect not puzzle.cliff.rocks.any(
        rock => rock.column == spot.column and (rock.depth - spot.depth).abs() < 2
      )
    }
  }
}

test "on every line, each stamp can be earned, yards matter, and track is clear of rock" {
  set_time_limit(10m)
  for number in 1..=last_number { check_line(number) }
}

test "an uncharted line has the train that was asked for" {
  cars: Cars = each(1, 2, 3)
  numbers = uncharted_numbers(cars)
  expect numbers.size == 330 and numbers[0] == 9 + cars and find(numbers[7]).puzzle.cars == cars
}

test "the uncharted lines with yards start with each length of train" {
  numbers = uncharted_with_yards()
  expect numbers.size == 99 and numbers[0] == 1001
  expect numbers[..3].map(number => Int(find(number).puzzle.cars)).sorted() == [1, 2, 3]
}
