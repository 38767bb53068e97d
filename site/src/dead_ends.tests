import ./network
import ./plain_rules
import ./sample { route_on }
import ./shunters_drop { shunters_puzzle }

test "just the last word of each dead end is remembered, and only once" {
  var seen = DeadEnds()
  for moves in ["", "REVELER", "REVELER REPORTER", "REVELER REPEATED", "+RELIEVED"] {
    for _ in 0..2 { seen.see(route_on(shunters_puzzle(), moves)) }
  }

  seen.see(route_on(shunters_puzzle(), "REVELER RECEIVER RETIRED"))
  expect seen.words == ["REPORTER", "RELIEVED"]
}

test "once every dead end has been seen, a word has a sign just where it leads to one" {
  set_time_limit(120s)
  puzzle = network.find(each(1, 2, 9, 10, 11, 12, 1000, 1001, 1002, 1003)).puzzle
  places = plain_rules.places(puzzle)
  dead_ends = places.filter(place => place.is_dead_end(puzzle)).map(place => place.moves())
  var seen = DeadEnds()
  for place in places { seen.see(route_on(puzzle, place.moves())) }
  for place in places {
    route = route_on(puzzle, place.moves())
    for written in puzzle.words.flat_map(word => ["{word}", "+{word}", "-{word}"]) {
      Move { word, shunt } = Move.read(written)
      expect seen.has_sign(word, route, shunt) == dead_ends.has("{place.moves()} {written}".trim())
      expect not DeadEnds().has_sign(word, route, shunt)
    }
  }
}
