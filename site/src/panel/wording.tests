import ../cliff { Spot }
import ../network
import ../plain_rules
import ../puzzle { Puzzle }
import ../sample { sample_puzzle, sample_route }

test "the valley floor, a crag and the cliff's side are told apart" {
  (route, under_floor, on_floor) =
    (sample_route([]), Spot { column: 4, depth: 12 }, Spot { column: 4, depth: 11 })
  expect refusal("RELAY", :blocked(:rock(under_floor)), route)
    == "RELAY is too long, and would dig into the valley floor."
  expect refusal("RELAY", :blocked(:rock(on_floor)), route) == "RELAY would run into rock."
  expect refusal("RELAY", :blocked(:edge(Spot { column: -1, depth: 5 })), route)
    == "RELAY would run off the side of the cliff."
}

test "every refusal names its word, and tells of a dead end just where there is one" {
  opened = network.find(each(1..=9))
  for place in plain_rules.places(opened.puzzle) {
    var route = opened.start()
    for word in place.words { route.lay(word) }
    if place.is_in_valley(opened.puzzle) { continue }

    is_dead_end = place.is_dead_end(opened.puzzle)
    for word in opened.puzzle.words {
      said = refusal(word, route.refusal(word) else continue, route)
      expect said.starts_with("{word} ")
      expect said.lower_ascii().contains("dead end") == is_dead_end
      expect said.lower_ascii().contains("take up") == is_dead_end
    }
  }
}

test "a word with too many reversed letters is told why, and the prompt doesn't ask for it" {
  alone = Route.begin(Puzzle { ..sample_puzzle(), words: ["RETURN"] }) else panic("it should fit")
  expect situation(alone)
    .starts_with("Dead end! No unused word that begins RE (but not RET) can reach a ledge.")

  route = Route.begin(Puzzle { ..sample_puzzle(), words: ["RETURN", "REWARD"] })
    else panic("it should fit")
  expect situation(route).contains("Pick a word that begins RE (but not RET) and stops")
  expect refusal("RETURN", :too_many_letters, route)
    == "RETURN begins with 3 of WINTER's letters reversed, and the train has just 2 cars."
}
