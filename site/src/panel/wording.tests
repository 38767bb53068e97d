import ../cliff { Spot }
import ../network
import ../plain_rules { Place }
import ../puzzle { Puzzle }
import ../sample { route_on, sample_puzzle, sample_route }
import ../stamps { Stamp }

test "the valley floor, a crag and the cliff's side are told apart" {
  (route, under_floor, on_floor) =
    (sample_route(""), Spot { column: 4, depth: 12 }, Spot { column: 4, depth: 11 })
  expect refusal("RELAY", :blocked(:rock(under_floor)), route, none)
    == "RELAY is too long, and would dig into the valley floor."
  expect refusal("RELAY", :blocked(:rock(on_floor)), route, none) == "RELAY would run into rock."
  expect refusal("RELAY", :blocked(:edge(Spot { column: -1, depth: 5 })), route, none)
    == "RELAY would run off the side of the cliff."
}

// What a message says of the way on: that there's none, or that it's with the lever the other way.
fn check_warning(said: Str, puzzle: Puzzle, place: Place, gain: Int) {
  is_dead_end = place.is_dead_end(puzzle)
  expect said.lower_ascii().contains("dead end") == is_dead_end
  expect said.lower_ascii().contains("take up") == is_dead_end

  open = place.gains(puzzle).filter(other => not place.ways_out(puzzle, gain: other).is_empty())
  for (other, how) in [
    (0, "with the lever off"),
    (1, "if the car is coupled"),
    (-1, "if a car is left"),
  ] {
    expect said.contains("A word can leave only {how}.") == (other != gain and open == [other])
  }
}

test "every refusal names its word, and each message says just when no word can leave this way" {
  set_time_limit(120s)
  puzzle = network.find(each(1..=9) + each(0, 999, 1008)).puzzle
  for place in plain_rules.places(puzzle) {
    if place.is_in_valley(puzzle) { continue }
    route = route_on(puzzle, place.moves())
    for gain in place.gains(puzzle) {
      shunt = if gain == 0 { none } else { route.lever() }
      check_warning(situation(route, shunt), puzzle, place, gain)
      for word in puzzle.words {
        said = refusal(word, route.refusal(word, shunt: shunt) else continue, route, shunt)
        expect said.starts_with("{word} ")
        check_warning(said, puzzle, place, gain)
      }
    }
  }
}

test "a hint says whether to shunt just when its word leaves a yard" {
  opened = network.find(each(1000..1010))
  (puzzle, earned) = (opened.puzzle, Stamp.all[..each(0..3)])
  places = plain_rules.places(puzzle)
  for place in places {
    advice = hints.hint(opened, route_on(puzzle, place.moves()), earned) else continue
    kept = place.moves().words().list()[..place.words.size - advice.take_up].join(" ")
    from = places.first_where(other => other.moves() == kept) else panic("it's on the way here")
    said = hint(advice)
    expect said.contains("couple the car and lay") == (advice.move.shunt == :couple)
    expect said.contains("leave a car and lay") == (advice.move.shunt == :leave)
    expect said.contains("without") == (advice.move.shunt is none and from.yard(puzzle) is not none)
  }
}

test "a word with too many reversed letters is told why, and the prompt doesn't ask for it" {
  alone = Route.begin(Puzzle { ..sample_puzzle(), words: ["RETURN"] }) else panic("it should fit")
  expect situation(alone, none)
    .starts_with("Dead end! No unused word that begins RE (but not RET) can reach a ledge.")

  route = Route.begin(Puzzle { ..sample_puzzle(), words: ["RETURN", "REWARD"] })
    else panic("it should fit")
  expect situation(route, none).contains("Pick a word that begins RE (but not RET) and stops")
  expect refusal("RETURN", :too_many_letters, route, none)
    == "RETURN begins with 3 of WINTER's letters reversed, and the train has just 2 cars."
}
