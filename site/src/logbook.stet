// What's kept from one visit to the next.
import json { Json }
import ./line { Line, LineNumber }
import ./route { Route }
import ./stamps { Stamp }

pub data Entry { words: List<Text> = [], stamps: List<Stamp> = [] }
pub data Logbook { last_line: LineNumber = 1, entries: Map<Int, Entry> = Map() }

Entry is Json
Logbook is Json

pub fn Logbook.stamps(self, number: Int) -> List<Stamp> { @entries.get(number)?.stamps else [] }

pub fn Logbook.award(edit self, number: Int, earned: [Stamp]) {
  edit entry = @entries.get_or_insert(number, Entry {})
  entry.stamps = Stamp.all.filter(stamp => entry.stamps.has(stamp) or earned.has(stamp))
}

pub fn Logbook.save_track(edit self, number: LineNumber, words: [Text]) {
  @last_line = number
  @entries.get_or_insert(number, Entry {}).words = words
}

// Saved words are laid again through the rules, so a stale or edited save can't break them.
pub fn Logbook.track(self, opened: Line) -> Route {
  claim result.puzzle == opened.puzzle

  var route = opened.start()
  entry = @entries.get(opened.number) else return route
  for word in entry.words {
    route.lay(word) catch _ { break }
  }

  route
}
