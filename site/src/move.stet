// What a player chooses at each reversal.

// A change to the train as it leaves a yard.
pub table Shunt | change: Int {
  couple        | 1
  leave         | -1
}

pub data Move { word: Text, shunt: Shunt? = none }

// A move is written as its word, after + if it couples a car, or - if it leaves one.
pub fn Move.written(self) -> Text {
  match @shunt {
    none => @word
    some(:couple) => "+{@word}"
    some(:leave) => "-{@word}"
  }
}

pub fn Move.read(written: Str) -> Move {
  if written.strip_prefix("+") is some(word) { return Move { word, shunt: :couple } }
  if written.strip_prefix("-") is some(word) { return Move { word, shunt: :leave } }
  Move { word: written }
}

pub proof fn reads_back(move: Move) {
  require not move.word.starts_with("+"), not move.word.starts_with("-")

  claim Move.read(move.written()) == move
}

expect Move.read("+REPORTER") == Move { word: "REPORTER", shunt: :couple }
expect Move.read("-DEEPEN") == Move { word: "DEEPEN", shunt: :leave }
expect Move.read("REWARD") == Move { word: "REWARD" }

test "whatever is read is written the same way again" (rest: Text) {
  written = each("", "+", "-") + rest
  expect Move.read(written).written() == written
}
