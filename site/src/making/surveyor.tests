import ../plain_rules

test "a puzzle follows its recipe, and its express can't pick everyone up" (seed: u32, cars: Cars) {
  set_time_limit(120s)
  puzzle = make_puzzle(Recipe { cars, valley_depth: 20, words: 18 }, seed)
  expect puzzle.cars == cars and puzzle.cliff.valley_depth == 20 and puzzle.words.size == 18

  descents = solver.descents(Route.begin(puzzle) else panic("the opening doesn't fit"))
  waiting = puzzle.cliff.ledges.count(ledge => ledge.has_passenger)
  full = descents.filter(descent => descent.passengers == waiting)
  expect waiting >= 2 and not full.is_empty()
  expect descents.any(express => full.all(descent => express.moves.size < descent.moves.size))
}

test "a puzzle with yards takes a shunt to pick everyone up, and has trains of two lengths arrive" (
  seed: u32,
  cars: Cars,
) {
  set_time_limit(5m)
  puzzle = make_puzzle(Recipe { cars, valley_depth: 24, words: 24, has_yards: true }, seed)
  expect puzzle.cars == cars and puzzle.words.size == 24
  expect puzzle.cliff.ledges.count(ledge => ledge.siding is not none) >= 2

  // The lever is a choice, and isn't forced on the first word.
  places = plain_rules.places(puzzle)
  expect not places[0].ways_out(puzzle).is_empty()
  expect places.any(
    place => place.gains(puzzle).count(gain => not place.ways_out(puzzle, gain: gain).is_empty())
      == 2
  )

  ways_down = plain_rules.ways_down(puzzle)
  waiting = puzzle.cliff.ledges.count(ledge => ledge.has_passenger)
  full = ways_down.filter(place => place.passengers(puzzle) == waiting)
  expect not full.is_empty() and full.all(place => place.trains.any(length => length != cars))
  expect Set.of(ways_down.map(place => place.cars())).size >= 2
}
