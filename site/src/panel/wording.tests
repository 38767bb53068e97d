import ../cliff { Spot }
import ../network
import ../plain_rules
import ../sample { sample_route }

test "the valley floor, a crag and the cliff's side are told apart" {
  (route, under_floor, on_floor) =
    (sample_route([]), Spot { column: 4, depth: 12 }, Spot { column: 4, depth: 11 })
  expect refusal("RELAY", :blocked(:rock(under_floor)), route)
    == "RELAY is too long, and would dig into the valley floor."
  expect refusal("RELAY", :blocked(:rock(on_floor)), route) == "RELAY would run into rock."
  expect refusal("RELAY", :blocked(:edge(Spot { column: -1, depth: 5 })), route)
    == "RELAY would run off the side of the cliff."
}

test "every refusal names its word, and tells of a dead end just where there is one" {
  opened = network.find(each(1..=9))
  for place in plain_rules.places(opened.puzzle) {
    var route = opened.start()
    for word in place.words { route.lay(word) }
    if place.is_in_valley(opened.puzzle) { continue }

    is_dead_end = place.is_dead_end(opened.puzzle)
    for word in opened.puzzle.words {
      said = refusal(word, route.refusal(word) else continue, route)
      expect said.starts_with("{word} ")
      expect said.lower_ascii().contains("dead end") == is_dead_end
      expect said.lower_ascii().contains("take up") == is_dead_end
    }
  }
}
