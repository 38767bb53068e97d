import ../cliff { Spot }
import ../sample { sample_route }

test "the valley floor, a crag and the cliff's side are told apart" {
  (route, under_floor, on_floor) =
    (sample_route([]), Spot { column: 4, depth: 12 }, Spot { column: 4, depth: 11 })
  expect refusal("RELAY", :blocked(:rock(under_floor)), route)
    == "RELAY is too long, and would dig into the valley floor."
  expect refusal("RELAY", :blocked(:rock(on_floor)), route) == "RELAY would run into rock."
  expect refusal("RELAY", :blocked(:edge(Spot { column: -1, depth: 5 })), route)
    == "RELAY would run off the side of the cliff."
}
