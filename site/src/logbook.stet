// What's kept from one visit to the next: each line's track and stamps, and the last line opened.
import json { Json }
import ./line { Line, LineNumber, last_number }
import ./move { Move }
import ./network
import ./play { Play }
import ./route { Route }
import ./slope { Slope }
import ./stamps { Stamp }

// These write the entries directly. They're parts, so that no other module has to be able to.
part logbook/reading, logbook/backlog

// A shunt is kept in its word's text, as `Move.written` has it. An older page drops any field that
// it doesn't know, but passes those words on unchanged.
pub data Entry { words: List<Text> = [], stamps: List<Stamp> = [] }

pub type Logbook { pub readonly last_line: LineNumber = 1, entries: Map<Int, Entry> = Map() }
  // A stamp is never lost, and only `award` gives one.
  claim every method { @has_all_stamps_of(old self) }
  claim every method except [award] { (old self).has_all_stamps_of(self) }

Entry is Json
pub Logbook is Json

pub fn Logbook.new() -> Logbook {
  claim every number: Int { result.stamps(number).is_empty() }

  Logbook {}
}

pub fn Logbook.stamps(self, number: Int) -> List<Stamp> {
  // Whatever a save says, no stamp counts twice.
  claim every stamp: Stamp { result.count(other => other == stamp) <= 1 }
  claim every stamp: Stamp {
    result.has(stamp) == (@entries.get(number)?.stamps else []).has(stamp)
  }

  saved = @entries.get(number)?.stamps else []
  Stamp.all.filter(stamp => saved.has(stamp))
}

fn Logbook.words(self, number: Int) -> List<Text> { @entries.get(number)?.words else [] }

spec fn Logbook.has_played(self, number: Int) -> Bool {
  @words(number).size > 0 or @stamps(number).size > 0
}

// The uncharted lines that have a saved word or a stamp, lowest first.
pub fn Logbook.played_cliffs(self) -> List<LineNumber> {
  claim every number: LineNumber {
    result.has(number) == (10 <= number <= 1099 and number != 1000 and @has_played(number))
  }

  claim every i in 1..result.size { result[i - 1] < result[i] }

  var numbers = List<LineNumber>()
  for number in network.first_uncharted..=last_number {
    invariant every listed in numbers { listed < number }

    if not network.is_uncharted(number) { continue }
    if not @words(number).is_empty() or not @stamps(number).is_empty() { numbers.push(number) }
  }

  numbers
}

spec fn Logbook.has_all_stamps_of(self, other: Logbook) -> Bool {
  every number: Int {
    every stamp: Stamp {
      if other.stamps(number).has(stamp) { @stamps(number).has(stamp) }
    }
  }
}

// Adds just the stamps that a finished ride has earned, to the line that it was on.
pub fn Logbook.award(edit self, ride: Play) {
  claim every number: Int {
    every stamp: Stamp {
      @stamps(number).has(stamp)
        == (old @stamps(number).has(stamp)
          or (number == ride.line.number and ride.has_earned(stamp)))
    }
  }

  claim if not ride.route.has_arrived() { (old self).has_all_stamps_of(self) }
  claim every number: Int { @words(number) == old @words(number) }

  earned = ride.stamps()
  edit entry = @entries.get_or_insert(ride.line.number, Entry {})
  entry.stamps = Stamp.all.filter(stamp => entry.stamps.has(stamp) or earned.has(stamp))
}

pub fn Logbook.save_track(edit self, number: LineNumber, words: [Text]) {
  claim @last_line == number and @words(number) == words
  claim every other: Int { other == number or @words(other) == old @words(other) }

  @last_line = number
  @entries.get_or_insert(number, Entry {}).words = words
}

spec fn is_written_as(slope: Slope, written: Str) -> Bool {
  slope.is_laid_by(Move.read(written).word, Move.read(written).shunt)
}

// Saved moves are made again through the rules, so a stale or edited save can't break them.
pub fn Logbook.track(self, opened: Line) -> Route {
  spec saved = @words(opened.number)
  spec laid = result.slopes.size - 1
  claim result.puzzle == opened.puzzle

  // The words are laid in order, and only one that the rules refuse can cut them short.
  claim laid <= saved.size and every i in 0..laid { is_written_as(result.slopes[i + 1], saved[i]) }
  claim if laid < saved.size and Move.read(saved[laid]) returns next {
    not result.can_leave_on(next.word, next.shunt)
  }

  var route = opened.start()
  words = @words(opened.number)
  for at, written in words {
    invariant route.slopes.size == at + 1
      and every i in 0..at { is_written_as(route.slopes[i + 1], words[i]) }

    Move { word, shunt } = Move.read(written)
    route.lay(word, shunt: shunt) catch _ { break }
  }

  route
}
