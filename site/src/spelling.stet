// The rule that joins one word to the next. Words are in capitals, from A to Z.

// The letters that a train reads as it backs off this word.
pub fn reversed_ending(word: Str, cars: Int) -> Text {
  word.bytes.last_items(cars).reversed().utf8_lossy()
}

pub fn follows(word: Str, previous: Str, cars: Int) -> Bool {
  // Without this, the proof of `Route.refusal` takes a long search.
  claim result
    == (word.size >= cars
      and previous.size >= cars
      and every car in 0..cars { word[car] == previous[previous.size - 1 - car] })

  word.size >= cars
    and previous.size >= cars
    and every i in 0..cars { word[i] == previous[previous.size - 1 - i] }
}

pub type Mismatch = wrong_letters | too_many_letters

// The rule itself: one reversed letter for each car, and no more. This is none if it's kept.
pub fn mismatch(word: Str, previous: Str, cars: Int) -> Mismatch? {
  if not follows(word, previous, cars) { return :wrong_letters }
  if follows(word, previous, cars + 1) { :too_many_letters } else { none }
}

pub fn follows_exactly(word: Str, previous: Str, cars: Int) -> Bool {
  mismatch(word, previous, cars) is none
}

// How many of the previous word's letters this one begins with, in reverse.
pub fn overlap(word: Str, previous: Str) -> Int {
  word.bytes.common_prefix(previous.bytes.reversed()).size
}

expect reversed_ending("WINTER", 1) == "R"
expect reversed_ending("WINTER", 2) == "RE"
expect reversed_ending("WINTER", 3) == "RET"
expect follows("RAVEN", "WINTER", 1) and not follows("RAVEN", "WINTER", 2)
expect follows("REWARD", "WINTER", 2) and not follows("REWARD", "WINTER", 3)
expect not follows("ERRAND", "WINTER", 2)
expect not follows("R", "WINTER", 2)

expect follows_exactly("RETURN", "WINTER", 3)
  and not follows_exactly("RETURN", "WINTER", each(1, 2))

expect overlap("RETURN", "WINTER") == 3 and overlap("YACHT", "WINTER") == 0
