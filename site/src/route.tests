import ./cliff { Spot }
import ./sample { route_on, sample_puzzle, sample_route, written }
import ./shunters_drop { shunters_puzzle }

test "a two-car train leaves WINTER on RE, heading the other way" {
  var route = sample_route("")
  expect route.next_letters() == "RE"
  route.lay("REWARD")
  expect route.last().heading == :left and route.last().end() == Spot { column: 4, depth: 6 }
  expect written(route.moves()) == "REWARD" and route.next_letters() == "DR"
}

test "a word is refused for the right reason" {
  expect sample_route("").refusal("RECORD") == :unlisted
  expect sample_route("").refusal("ERRAND") == :wrong_letters
  expect sample_route("").refusal("REGULAR") == :blocked(:no_ledge(Spot { column: 4, depth: 7 }))
  expect sample_route("REINDEER").refusal("REWARD") == :blocked(:rock(Spot { column: 4, depth: 9 }))
  expect sample_route("REWARD DRIVER").refusal("REWARD") == :used
  expect sample_route("REWARD DRIVER RELAY").refusal("YACHT") == :arrived
}

test "a ledge is a dead end if the words with the right letters are all blocked" {
  expect sample_route("RELAY").is_dead_end()
  expect sample_route("REINDEER").is_dead_end()
  expect not sample_route("REWARD DRIVER").is_dead_end()
}

test "the valley is no dead end" {
  route = sample_route("REWARD DRIFTING")
  expect route.has_arrived() and not route.is_dead_end()
}

test "a ledge whose only way out leads nowhere isn't a dead end yet" {
  route = Route.begin(Puzzle { ..sample_puzzle(), words: ["RELAY"] }) else panic("it should fit")
  expect not route.is_dead_end()
}

test "a word that's taken up can be laid again, and the opening stays" {
  var route = sample_route("REWARD")
  route.take_up()
  route.take_up()
  expect route.slopes.map(slope => slope.word) == ["WINTER"]
  expect route.refusal("REWARD") is none
}

expect Route.begin(Puzzle { ..sample_puzzle(), summit_column: 3 }) is none

test "a word that would fit is refused if it begins with more reversed letters than there are cars" {
  var route =
    Route.begin(Puzzle { ..sample_puzzle(), words: ["RETURN"] }) else panic("it should fit")
  expect route.refusal("RETURN") == :too_many_letters and route.is_dead_end()
}

fn shunted(moves: Str) -> Route { route_on(shunters_puzzle(), moves) }

test "the train backs out with the cars that it came with, and keeps its new length" {
  expect shunted("").refusal("REPORTER") is some(:blocked(:no_ledge(_)))
  expect shunted("+REPORTER").cars() == 3 and shunted("+REPORTER").next_letters() == "RET"
  expect shunted("+REPEATED DETERMINES -SENSIBLE").slopes.map(slope => slope.end_cars)
    == [2, 3, 3, 2]
}

test "a shunt is refused away from a yard, against its siding, and beyond one to three cars" {
  expect shunted("+REPORTER RETIRED").refusal("DERAILED", shunt: :leave) == :cannot_shunt
  expect shunted("").refusal("REVELER", shunt: :leave) == :cannot_shunt
  expect shunted("REVELER REPEATED").refusal("DEEPEN", shunt: :couple) == :cannot_shunt
  expect shunted("+REPORTER").refusal("RETIRED", shunt: :couple) == :cannot_shunt

  yard = Ledge { depth: 1, from: 1, to: 1, siding: :empty }
  face = Cliff { valley_depth: 2, ledges: [yard], rocks: [] }
  alone =
    route_on(Puzzle { cars: 1, summit_column: 0, opening: "GO", words: ["ON"], cliff: face }, "")
  expect alone.lever() == :leave and alone.refusal("ON", shunt: :leave) == :cannot_shunt
}

test "a yard is a dead end only if no word can leave it with the lever either way" {
  expect shunted("REVELER REPORTER").is_dead_end()
  expect not shunted("REVELER REPEATED").is_dead_end()
  expect written(shunted("REVELER REPEATED").ways_out()) == "-DEEPEN"
}

test "taking up a word undoes its shunt" {
  var route = shunted("+REPORTER")
  route.take_up()
  expect route == shunted("") and route.cars() == 2
}
