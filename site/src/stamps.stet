// What there is to earn on each line.
import json { Json }
import ./move { Move }
import ./solver { Descent }

pub table Stamp | title: Str {
  arrived       | "Arrived"
  express       | "Express"
  all_aboard    | "All aboard"
}

Stamp is Json

pub data Targets { fewest_words: Int, passengers: Int }

pub fn Targets.awards(self, stamp: Stamp, descent: Descent) -> Bool {
  match stamp {
    :arrived => true
    :express => descent.moves.size <= @fewest_words
    :all_aboard => descent.passengers == @passengers
  }
}

pub fn Targets.earned_by(self, descent: Descent) -> List<Stamp> {
  Stamp.all.filter(stamp => @awards(stamp, descent))
}

test "each stamp needs its own target to be met" {
  targets = Targets { fewest_words: 1, passengers: 2 }
  (a, b) = (Move { word: "A", shunt: :couple }, Move { word: "B" })
  expect targets.earned_by(Descent { moves: [a], passengers: 1 }) == [:arrived, :express]
  expect targets.earned_by(Descent { moves: [a, b], passengers: 2 }) == [:arrived, :all_aboard]
  expect targets.earned_by(Descent { moves: [a, b], passengers: 0 }) == [:arrived]
}
