// What's kept from one visit to the next.
import json { Json }
import ./line { Line, LineNumber }
import ./play { Play }
import ./route { Route }
import ./stamps { Stamp }

pub data Entry { words: List<Text> = [], stamps: List<Stamp> = [] }

pub type Logbook { pub readonly last_line: LineNumber = 1, entries: Map<Int, Entry> = Map() }
  // A stamp is never lost, and only `award` gives one.
  claim every method { @has_all_stamps_of(old self) }
  claim every method except [award] { (old self).has_all_stamps_of(self) }

Entry is Json
pub Logbook is Json

pub fn Logbook.new() -> Logbook {
  claim every number: Int { result.stamps(number).is_empty() }

  Logbook {}
}

// A value that can't be read costs only itself, and not the rest of the save. This is none if the
// text has no list of entries to go through.
pub fn read_save(text: Str) -> Logbook? {
  if json.try_decode<Logbook>(text) is some(whole) { return whole }

  save = json.parse(text) catch _ { return none }
  var salvaged = Logbook {}
  if save.at("last_line").as_int() is some(number) and LineNumber.of(number) is some(last_line) {
    salvaged.last_line = last_line
  }

  for pair in try save.at("entries").as_list() {
    number = pair.item(0).as_int() else continue
    salvaged.entries.get_or_insert(number, Entry {}).salvage(pair.item(1))
  }

  salvaged
}

// A line that's in the save twice gets the stamps of both, and the longer track.
fn Entry.salvage(edit self, saved: json.Node) {
  names = (saved.at("stamps").as_list() else json.no_items).list()
  @stamps =
    Stamp.all.filter(stamp => @stamps.has(stamp) or names.any(name => name.as_text() == stamp.name))

  var words = List<Text>()
  for word in saved.at("words").as_list() else json.no_items {
    words.push(word.as_text() else break)
  }

  if words.size > @words.size { @words = words }
}

pub fn Logbook.stamps(self, number: Int) -> List<Stamp> { @entries.get(number)?.stamps else [] }

fn Logbook.words(self, number: Int) -> List<Text> { @entries.get(number)?.words else [] }

spec fn Logbook.has_all_stamps_of(self, other: Logbook) -> Bool {
  every number: Int {
    every stamp: Stamp {
      if other.stamps(number).has(stamp) { @stamps(number).has(stamp) }
    }
  }
}

// Adds just the stamps that a finished ride has earned, to the line that it was on.
pub fn Logbook.award(edit self, ride: Play) {
  claim every number: Int {
    every stamp: Stamp {
      @stamps(number).has(stamp)
        == (old @stamps(number).has(stamp)
          or (number == ride.line.number and ride.has_earned(stamp)))
    }
  }

  claim if not ride.route.has_arrived() { (old self).has_all_stamps_of(self) }
  claim every number: Int { @words(number) == old @words(number) }

  earned = ride.stamps()
  edit entry = @entries.get_or_insert(ride.line.number, Entry {})
  entry.stamps = Stamp.all.filter(stamp => entry.stamps.has(stamp) or earned.has(stamp))
}

pub fn Logbook.save_track(edit self, number: LineNumber, words: [Text]) {
  claim @last_line == number and @words(number) == words
  claim every other: Int { other == number or @words(other) == old @words(other) }

  @last_line = number
  @entries.get_or_insert(number, Entry {}).words = words
}

// Saved words are laid again through the rules, so a stale or edited save can't break them.
pub fn Logbook.track(self, opened: Line) -> Route {
  spec saved = @words(opened.number)
  spec laid = result.slopes.size - 1
  claim result.puzzle == opened.puzzle

  // The words are laid in order, and only one that the rules refuse can cut them short.
  claim laid <= saved.size and every i in 0..laid { result.slopes[i + 1].word == saved[i] }
  claim if laid < saved.size { not result.can_leave_on(saved[laid]) }

  var route = opened.start()
  words = @words(opened.number)
  for at, word in words {
    invariant route.slopes.size == at + 1
      and every i in 0..at { route.slopes[i + 1].word == words[i] }

    route.lay(word) catch _ { break }
  }

  route
}
