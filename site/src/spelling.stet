// The rule that joins one word to the next. Words are in capitals, from A to Z.

// The letters that a train reads as it backs off this word.
pub fn reversed_ending(word: Str, cars: Int) -> Text {
  word.bytes.last_items(cars).reversed().utf8_lossy()
}

pub fn follows(word: Str, previous: Str, cars: Int) -> Bool {
  // Without this, the proof of `Route.refusal` takes a long search.
  claim result
    == (word.size >= cars
      and previous.size >= cars
      and every car in 0..cars { word[car] == previous[previous.size - 1 - car] })

  word.size >= cars
    and previous.size >= cars
    and every i in 0..cars { word[i] == previous[previous.size - 1 - i] }
}

expect reversed_ending("WINTER", 1) == "R"
expect reversed_ending("WINTER", 2) == "RE"
expect reversed_ending("WINTER", 3) == "RET"
expect follows("RAVEN", "WINTER", 1) and not follows("RAVEN", "WINTER", 2)
expect follows("REWARD", "WINTER", 2) and not follows("REWARD", "WINTER", 3)
expect not follows("ERRAND", "WINTER", 2)
expect not follows("R", "WINTER", 2)
