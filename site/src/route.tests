import ./cliff { Spot }
import ./sample { sample_puzzle, sample_route }

test "a two-car train leaves WINTER on RE, heading the other way" {
  var route = sample_route([])
  expect route.next_letters() == "RE"
  route.lay("REWARD")
  expect route.last().heading == :left and route.last().end() == Spot { column: 4, depth: 6 }
  expect route.words() == ["REWARD"] and route.next_letters() == "DR"
}

test "a word is refused for the right reason" {
  expect sample_route([]).refusal("RECORD") == :unlisted
  expect sample_route([]).refusal("ERRAND") == :wrong_letters
  expect sample_route([]).refusal("REGULAR") == :blocked(:no_ledge(Spot { column: 4, depth: 7 }))
  expect sample_route(["REINDEER"]).refusal("REWARD")
    == :blocked(:rock(Spot { column: 4, depth: 9 }))
  expect sample_route(["REWARD", "DRIVER"]).refusal("REWARD") == :used
  expect sample_route(["REWARD", "DRIVER", "RELAY"]).refusal("YACHT") == :arrived
}

test "a ledge is a dead end if the words with the right letters are all blocked" {
  expect sample_route(["RELAY"]).is_dead_end()
  expect sample_route(["REINDEER"]).is_dead_end()
  expect not sample_route(["REWARD", "DRIVER"]).is_dead_end()
}

test "the valley is no dead end" {
  route = sample_route(["REWARD", "DRIFTING"])
  expect route.has_arrived() and not route.is_dead_end()
}

test "a ledge whose only way out leads nowhere isn't a dead end yet" {
  route = Route.begin(Puzzle { ..sample_puzzle(), words: ["RELAY"] }) else panic("it should fit")
  expect not route.is_dead_end()
}

test "a word that's taken up can be laid again, and the opening stays" {
  var route = sample_route(["REWARD"])
  route.take_up()
  route.take_up()
  expect route.slopes.map(slope => slope.word) == ["WINTER"]
  expect route.refusal("REWARD") is none
}

expect Route.begin(Puzzle { ..sample_puzzle(), summit_column: 3 }) is none

test "a word that would fit is refused if it begins with more reversed letters than there are cars" {
  var route =
    Route.begin(Puzzle { ..sample_puzzle(), words: ["RETURN"] }) else panic("it should fit")
  expect route.refusal("RETURN") == :too_many_letters and route.is_dead_end()
}
