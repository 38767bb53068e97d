// Reads the page back against the plain rules, with a train of each length.
import test_tabs { BrowserTab, css, wait }
import ./cliff { Spot }
import ./network
import ./plain_rules { Place }
import ./playing { heading, lay, lever, message, open_muted, stamps, track }
import ./puzzle { Puzzle }

with test_tabs

fn open_line(cars: Int) -> (BrowserTab, Puzzle) {
  listing = network.charted.first_where(listing => listing.cars == cars) else panic("no such line")
  (open_muted("/?line={listing.number}"), network.find(listing.number).puzzle)
}

// Part of a selector, for what's drawn on this spot.
fn at(spot: Spot) -> Text {
  "[transform='translate({52 * spot.column} {20 * spot.depth})']"
}

fn check_warning(tab: BrowserTab, puzzle: Puzzle, place: Place) {
  signs = if place.is_dead_end(puzzle) { 1 } else { 0 }
  expect tab.count(css(".dead-end")) == signs and tab.count(css(".signal-box.stop")) == signs
  expect tab.count(css(".dead-end{at(place.end())}")) == signs
  expect tab.is_visible("Send the train") == place.is_in_valley(puzzle)

  (said, letters) = (message(tab), place.next_letters(puzzle))
  expect said.contains("Dead end") == place.is_dead_end(puzzle)
  if place.is_in_valley(puzzle) {
    expect said.starts_with("The track reaches the valley")
  } else if place.matches(puzzle).is_empty() {
    expect said.starts_with("Dead end! No unused word begins {letters}.")
  } else if place.is_dead_end(puzzle) {
    expect said.starts_with("Dead end! No unused word that begins {letters} can reach a ledge.")
  } else {
    expect said.contains("Pick a word that begins {letters} and")
  }
}

fn check_marks(tab: BrowserTab, puzzle: Puzzle, place: Place, gain: Int = 0) {
  // The chalk line starts at the switch, under the car that's farthest from the buffer.
  switch = place.next_leg(place.cars())[place.cars() - 1]
  chalk = tab.attribute(css(".chalk"), "d") else panic("there's no chalk line")
  expect chalk.cut_text(" L").0 == "M{52 * switch.column} {20 * switch.depth}"

  lengths = place.lengths_that_fit(puzzle, gain: gain)
  expect tab.texts(css(".peg")) == lengths.map(length => "{length}")
  for length in lengths {
    spot = place.next_leg(length, gain: gain)[length - place.cars() - gain]
    expect tab.texts(css(".peg{at(spot)}")) == ["{length}"]
  }
}

fn check_letters(tab: BrowserTab, puzzle: Puzzle, place: Place) {
  plates = place.legs[place.legs.size - 1].flat_map(spot => tab.texts(css(".plate{at(spot)}")))
  expect plates.join("") == (place.words.last() else puzzle.opening)
  expect tab.count(css(".plate.shared")) == place.trains.sum()
  if place.is_in_valley(puzzle) { return }
  expect tab.texts(css(".next-letters b")).join("") == place.next_letters(puzzle)
  expect tab.texts(css(".word.next span")) == place.matches(puzzle)
}

test "wherever the track can reach, the page has the right warning, length marks and letters" {
  set_time_limit(5m)
  (tab, puzzle) = open_line(each(1, 2, 3))
  places = plain_rules.places(puzzle)

  // The line has both kinds of dead end.
  dead_ends = places.filter(place => place.is_dead_end(puzzle))
  expect 0 < dead_ends.count(place => place.matches(puzzle).is_empty()) < dead_ends.size

  var laid = 0
  for place in places {
    if place.words.last() is some(word) {
      for _ in place.words.size..=laid { tab.press("backspace") }
      tab.click(word)
      laid = place.words.size
    }

    check_warning(tab, puzzle, place)
    check_marks(tab, puzzle, place)
    check_letters(tab, puzzle, place)

    // A gold word that doesn't fit lays nothing, and neither raises nor lowers the sign.
    (before, signs) = (track(tab), tab.count(css(".dead-end")))
    for word in tab.texts(css(".word.next span")) {
      if place.fits(puzzle, word.size) { continue }
      tab.click(word)
      expect track(tab) == before and tab.count(css(".dead-end")) == signs
    }
  }
}

// How the lever should read while it's off.
fn lever_at(puzzle: Puzzle, place: Place) -> Text {
  yard = place.yard(puzzle) else return "no lever"
  match (place.spares.has(yard), place.cars()) {
    (true, 3) => "Couple the car: Three cars can't couple another."
    (true, _) => "Couple the car: off"
    (false, 1) => "Leave a car: One car has none to leave."
    (false, _) => "Leave a car: off"
  }
}

test "wherever the track can reach among yards, the page is right with the lever either way" {
  set_time_limit(5m)
  number = each(1000, lone_engine_line())
  (tab, puzzle) = (open_muted("/?line={number}"), network.find(number).puzzle)
  var laid = 0
  for place in plain_rules.places(puzzle) {
    if place.moves().words().list().last() is some(move) {
      for _ in place.words.size..=laid { tab.press("backspace") }
      lay(tab, move)
      laid = place.words.size
    }

    expect heading(tab) == "Line {number} · {place.cars().with_noun("car", "cars")}"
    expect lever(tab) == lever_at(puzzle, place)
    for gain in place.gains(puzzle) {
      if gain != 0 { tab.press("s") }
      check_marks(tab, puzzle, place, gain: gain)
      check_letters(tab, puzzle, place)
      expect tab.count(css(".dead-end")) == if place.is_dead_end(puzzle) { 1 } else { 0 }
      expect tab.texts(css(".word u")).all(ending => ending.size == place.cars() + gain)
      if gain != 0 { tab.press("s") }
    }
  }
}

// A line on which the engine can come to an empty siding alone.
fn lone_engine_line() -> Int {
  network.uncharted_with_yards().first_where(number => {
    puzzle = network.find(number).puzzle
    plain_rules.places(puzzle).any(place => lever_at(puzzle, place).contains("One car"))
  }) else panic("there's no such line")
}

test "pointing at a word outlines just its new letters, and marks the words that would follow" {
  (tab, puzzle) = open_line(each(1, 2, 3))
  for place in plain_rules.places(puzzle) {
    [word] = place.words else continue
    tab.hover(word)
    expect tab.texts(css(".outline text")).join("") == word[puzzle.cars..]
    expect tab.texts(css(".outline g{at(place.end())}")) == [word[word.size - 1..]]
    expect tab.texts(css(".word[aria-label='{word}'] u")) == [word[word.size - puzzle.cars..]]
    expect tab.texts(css(".would-follow span")) == place.matches(puzzle)
  }
}

test "the rocks and ledges are drawn where the rules have them" {
  (tab, puzzle) = open_line(each(1, 2, 3))
  expect tab.count(css(".rock")) == puzzle.cliff.rocks.size
  expect tab.count(css(".ledge")) == puzzle.cliff.ledges.size
  for rock in puzzle.cliff.rocks { expect tab.count(css(".rock{at(rock)}")) == 1 }
  for ledge in puzzle.cliff.ledges {
    top = css(".ledge[transform='translate({52 * ledge.from - 34} {20 * ledge.depth + 16})'] .top")
    expect tab.attribute(top, "width") == "{52 * (ledge.to - ledge.from) + 68}"
  }
}

// A car is drawn a step above its letter.
fn stands_on(tab: BrowserTab, spots: [Spot]) -> Bool {
  tab.count(css(".car")) == spots.size
    and spots.all(spot => tab.count(css(".car{at(Spot { ..spot, depth: spot.depth - 1 })}")) == 1)
}

test "every car is drawn on the ledge at each reversal, and the stamps come only at the end" {
  set_time_limit(5m)
  (tab, puzzle) = open_line(each(1, 2, 3))
  ways_down = plain_rules.ways_down(puzzle)
  fullest = ways_down.max_by(place => place.passengers(puzzle)) else panic("there's no way down")
  lay(tab, fullest.words.join(" "))
  expect stands_on(tab, fullest.legs[0][..puzzle.cars])
  tab.set_frame_rate(20)
  tab.click("Send the train")
  for leg in fullest.legs {
    // This looks in the middle of the train's half second of rest.
    wait(750ms + 250ms * (leg.size - puzzle.cars))
    expect stands_on(tab, leg.last_items(puzzle.cars)) and stamps(tab) == ""
    wait(250ms)
  }

  wait(250ms)
  expect tab.count(css(".waiting")) == 0
  expect tab.count(css(".delivered")) == fullest.passengers(puzzle)
  tab.reload()
  expect stamps(tab) == "Arrived, All aboard"
}
