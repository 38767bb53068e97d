// What there is to earn on each line.
import json { Json }
import ./solver { Descent }

pub table Stamp | title: Str {
  arrived       | "Arrived"
  express       | "Express"
  all_aboard    | "All aboard"
}

Stamp is Json

pub data Targets { fewest_words: Int, passengers: Int }

pub fn Targets.awards(self, stamp: Stamp, descent: Descent) -> Bool {
  match stamp {
    :arrived => true
    :express => descent.words.size <= @fewest_words
    :all_aboard => descent.passengers == @passengers
  }
}

pub fn Targets.earned_by(self, descent: Descent) -> List<Stamp> {
  Stamp.all.filter(stamp => @awards(stamp, descent))
}

test "each stamp needs its own target to be met" {
  targets = Targets { fewest_words: 1, passengers: 2 }
  expect targets.earned_by(Descent { words: ["A"], passengers: 1 }) == [:arrived, :express]
  expect targets.earned_by(Descent { words: ["A", "B"], passengers: 2 }) == [:arrived, :all_aboard]
  expect targets.earned_by(Descent { words: ["A", "B"], passengers: 0 }) == [:arrived]
}
