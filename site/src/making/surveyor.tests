test "a puzzle follows its recipe, and its express can't pick everyone up" (seed: u32, cars: Cars) {
  set_time_limit(120s)
  puzzle = make_puzzle(Recipe { cars, valley_depth: 20, words: 18 }, seed)
  expect puzzle.cars == cars and puzzle.cliff.valley_depth == 20 and puzzle.words.size == 18

  descents = solver.descents(Route.begin(puzzle) else panic("the opening doesn't fit"))
  waiting = puzzle.cliff.ledges.count(ledge => ledge.has_passenger)
  full = descents.filter(descent => descent.passengers == waiting)
  expect waiting >= 2 and not full.is_empty()
  expect descents.any(express => full.all(descent => express.moves.size < descent.moves.size))
}
