// In a window of any size, what the player needs has to be in sight, and not just in the page.
import test_tabs { BoundingBox, BrowserTab, css, open_blank_tab, open_tab, wait }
import ./network
import ./plain_rules
import ./playing { lay, open_muted, stamps }
import ./sample_saves { entry, save_of }

with test_tabs

// Line 8's list is among the longest, so the panel has to scroll.
fn open_sized(width: Int, height: Int) -> BrowserTab {
  tab = open_muted("/?line=8")
  tab.resize(width, height)
  tab
}

fn is_above(tab: BrowserTab, upper: Str, lower: Str) -> Bool {
  box = tab.bounding_box(css(upper))
  box.y + box.height <= tab.bounding_box(css(lower)).y
}

test "on a small laptop, a hint can be read after the list has been scrolled" {
  tab = open_sized(1024, 600)
  tab.click("WEASEL")
  tab.click("Hint")
  expect is_above(tab, "header", ".signal-box p")
}

test "on a small laptop, the word that an arrow key picks isn't behind the buttons" {
  tab = open_sized(1024, 600)
  tab.press("right")
  expect is_above(tab, ".word:focus", ".tools")
}

test "on a phone on its side, Send the train isn't behind the signal box" {
  (tab, puzzle) = (open_sized(568, 260), network.find(8).puzzle)
  ways_down = plain_rules.ways_down(puzzle)
  longest = ways_down.max_by(place => place.words.size) else panic("there's no way down")
  for word in longest.words { tab.press_in(word, "enter") }
  expect is_above(tab, ".signal-box", ".go") and is_above(tab, ".go", ".tools")
}

test "on a phone, the cliff and the next words are on the screen together" {
  tab = open_tab("/?line=9")
  tab.resize(375, 700)
  lay(tab, "LANCETS")
  expect not tab.overflows_horizontally(css("html"))
    and not tab.overflows_horizontally(css(".panel"))
  word = tab.bounding_box("STEWARD")
  expect tab.bounding_box(css(".stage")).y > 0.0
    and word.y + word.height < tab.bounding_box(css(".tools")).y
}

test "the cliff still shows when the page is zoomed to four times its size" {
  expect open_sized(320, 256).bounding_box(css(".stage")).width >= 200.0
}

fn is_in_window(tab: BrowserTab, selector: Str, width: Int, height: Int) -> Bool {
  box = tab.bounding_box(css(selector))
  0.0 <= box.x <= F64(width) - box.width and 0.0 <= box.y <= F64(height) - box.height
}

test "in a window of any shape, the cliff has room and nothing covers the word that has the focus" {
  set_time_limit(120s)

  // The last three are too small for everything to be in sight at once.
  (width, height, shows_all) = each(
    (1366, 600, true),
    (1024, 520, true),
    (600, 620, true),
    (768, 1024, true),
    (320, 568, true),
    (568, 260, true),
    (320, 256, false),
    (320, 340, false),
    (640, 200, false),
  )
  tab = open_sized(width, height)
  stage = tab.bounding_box(css(".stage"))
  expect min(stage.width, stage.height) >= 200.0
  expect not tab.overflows_horizontally(css("html"))
    and not tab.overflows_horizontally(css(".panel"))

  // This goes down all 27 words and back, and then round the gold ones.
  tab.focus("DEPUTIES")
  for key in ("tab ".repeat(26) + "shift+tab ".repeat(26) + "right ".repeat(5)).words() {
    tab.press(key)
    expect is_in_window(tab, ".word:focus", width, height)
    expect is_above(tab, ".signal-box", ".word:focus") and is_above(tab, ".word:focus", ".tools")
    word = tab.bounding_box(css(".word:focus"))
    expect not tab.bounding_boxes(css(".more-words span")).any(sign => sign.overlaps(word))
    if shows_all {
      expect is_above(tab, "header", ".signal-box p") and is_in_window(tab, ".stage", width, height)
    }
  }
}

// A box's height has the line's spacing in it, so this compares the same digits by their width.
fn check_length_marks(tab: BrowserTab) {
  for length in tab.texts(css(".peg")) {
    if not tab.is_visible(css(".word small", text: length)) { continue }
    on_button = tab.bounding_boxes(css(".word:not(.used) small", text: length))[0]
    expect tab.bounding_box(css(".peg text", text: length)).width >= on_button.width
  }
}

test "on a phone, the length marks' digits are as large as those on the words" {
  tab = open_sized(375, 667)
  expect tab.texts(css(".peg")) == ["6", "9"]
  check_length_marks(tab)
}

test "on a phone, the length marks are large enough on a cliff of any height, and stay apart" {
  set_time_limit(120s)

  // The map has the tallest cliff, and the last four have the uncharted lines' four heights.
  tab = open_muted("/?line={each(1, 2, 3, 4, 5, 6, 7, 8, 9, 1000, 10, 11, 12, 1001)}")
  tab.resize(375, 667)
  check_length_marks(tab)
  marks = tab.bounding_boxes(css(".peg"))
  for i in 1..marks.size { expect not marks[i].overlaps(marks[i - 1]) }
}

test "on a phone, a siding's board has letters at least ten pixels high" {
  tab = open_muted("/?line={each(1000, 1001)}")
  tab.resize(375, 667)
  boards = tab.bounding_boxes(css(".board text"))
  expect boards.size >= 2 and boards.all(board => board.height >= 10.0)
}

// Whether the sign of more words in that direction is in view, with nothing in front of it.
fn shows_more(tab: BrowserTab, direction: Str) -> Bool {
  sign = ".more-words.{direction} span"
  tab.count(css(sign)) == 1
    and is_above(tab, ".signal-box", sign)
    and is_above(tab, sign, ".tools")
    and not tab.bounding_box(css(sign)).overlaps(tab.bounding_box(css(".cover.{direction}")))
}

test "a phone that shows only the first words says that there are more below" {
  expect shows_more(open_sized(375, 667), "below")
}

test "a sign says that there are more words above or below, just when some are out of sight" {
  set_time_limit(120s)

  // A touch screen has taller buttons. The last window has room for every word.
  (width, height, has_touch) = each(
    (375, 667, false),
    (375, 667, true),
    (320, 568, true),
    (667, 375, true),
    (1024, 520, false),
    (1024, 520, true),
    (1280, 800, false),
  )
  tab = open_blank_tab()
  if has_touch { tab.add_touch_screen() }
  tab.visit("/?line=8")
  tab.resize(width, height)
  for distance in [0.0, 130.0, 1000.0, -1000.0] {
    tab.scroll_by(css(".signal-box"), 0.0, distance)
    (box, tools) = (tab.bounding_box(css(".signal-box")), tab.bounding_box(css(".tools")))
    words = tab.bounding_boxes(css(".word"))

    // A sign slides out as the words nearest to it go in, so this leaves out that short stretch.
    hidden_above = words.map(word => box.y + box.height - word.y).max() else 0.0
    hidden_below = words.map(word => word.y + word.height - tools.y).max() else 0.0
    for (direction, hidden) in [("above", hidden_above), ("below", hidden_below)] {
      if not (0.0 < hidden < 12.0) { expect shows_more(tab, direction) == (hidden > 0.0) }
    }
  }
}

test "in a window of any shape, the lever stays in view, clear of the cliff and its valley floor" {
  set_time_limit(120s)

  // The lever is at its widest with three cars at a spare. Line 1001 is as tall as any with yards.
  number = each(1000, 1001)
  puzzle = network.find(number).puzzle
  yards = plain_rules.places(puzzle).filter(place => place.yard(puzzle) is not none)
  tab = open_muted("/?line={number}")
  lay(tab, yards.max_by(place => place.cars())?.moves() else panic("no yard can be reached"))
  for (width, height) in [
    (1280, 800), (1024, 520), (768, 1024), (375, 667), (320, 568), (667, 375), (568, 260),
  ] {
    tab.resize(width, height)
    tab.scroll_by(css(".signal-box"), 0.0, 1000.0)
    expect is_in_window(tab, ".lever", width, height)
    expect tab.bounding_box(css(".lever")).y >= tab.bounding_box(css(".meadow")).y
  }
}

// In the rest of this file, a line opens ready to play on touch screens down to 320 by 454, or 568
// by 260 on their side.

fn open_phone(address: Str, width: Int, height: Int) -> BrowserTab {
  tab = open_blank_tab()
  tab.add_touch_screen()
  tab.resize(width, height)
  tab.store(:local, "sound", "false")
  tab.visit(address)
  tab
}

fn bottom(box: BoundingBox) -> F64 { box.y + box.height }

// If a spot is off the screen or behind something, pointing at it scrolls the heading, or fails.
fn check_uncovered(tab: BrowserTab, target: Str) {
  (box, heading) = (tab.bounding_box(target), tab.bounding_box(css("hgroup")))
  tab.point_at(target, 4.0, 3.0)
  tab.point_at(target, box.width - 4.0, box.height - 3.0)
  expect tab.bounding_box(css("hgroup")) == heading
}

fn check_tools(tab: BrowserTab) {
  check_uncovered(tab, css(".tools"))
  expect not tab.overflows_horizontally(css("html, .panel, .signal-box, .tools, .tools button"))
}

fn check_opening(tab: BrowserTab) {
  expect tab.bounding_box(css("hgroup")).y > tab.bounding_box(css(".panel")).y
  check_uncovered(tab, css("hgroup"))
  check_tools(tab)
  if tab.is_visible("Send the train") {
    check_uncovered(tab, "Send the train")
    return
  }

  first_row = tab.bounding_boxes(css(".word")).map(bottom).min() else panic("there are no words")
  if first_row > tab.bounding_box(css(".more-words.below")).y {
    check_uncovered(tab, css(".more-words.below"))
  }
}

// Scrolls until the word is just above the sign of more words.
fn scroll_to(tab: BrowserTab, word: Str) {
  sign = tab.bounding_box(css(".more-words.below"))
  tab.scroll_by(css(".tools"), 0.0, (bottom(tab.bounding_box(word)) - sign.y).ceil())
  (box, panel) = (tab.bounding_box(word), tab.bounding_box(css(".panel")))
  expect panel.y <= box.y and bottom(box) <= bottom(panel)
  expect not tab.bounding_boxes(css(".signal-box, .more-words, .tools"))
    .any(part => part.overlaps(box))
}

test "on the smallest phones, line 1 opens with something to pick in sight, and can be played" {
  set_time_limit(120s)
  (width, height) = each((320, 454), (320, 480), (568, 260), (740, 280))
  tab = open_phone("/?line=1", width, height)
  expect tab.texts(css(".tools button")) == ["Take up", "Start over", "Hint"]
  check_opening(tab)
  for word in ["REWARD", "DRIFTING", "GNOCCHI"] {
    scroll_to(tab, word)
    tab.tap(word)
    check_tools(tab)
  }

  check_uncovered(tab, "Send the train")
  tab.tap("Send the train")
  wait(1s)
  tab.tap("Skip to the valley")
  expect stamps(tab) == "Arrived, Express"
}

test "a line opens at the top of its list, however far the last one was scrolled" {
  tab = open_phone("/?line=8", 375, 667)
  tab.scroll_by(css(".tools"), 0.0, 1000.0)
  check_uncovered(tab, css(".more-words.above"))
  tab.tap("Lines")
  tab.tap("Midnight Mail")
  check_opening(tab)
  for part in [css("h2"), css("[aria-label='Stamps']"), tab.texts(css(".word.next span"))[0]] {
    check_uncovered(tab, part)
  }

  expect tab.bounding_box(css(".more-words.above")) == tab.bounding_box(css(".cover.above"))
}

// These take the most room: the longest list, the longest name, the longest greeting and warning,
// the longest word with three cars, and a track that's ready for the train.
const crowded: List<(Int, Text)> = [
  (8, ""),
  (1062, ""),
  (1077, ""),
  (1091, "DECORATOR +ROSETTES"),
  (993, "STENCIL LICENSES SESSIONS SNOWMOBILES"),
  (1, "REWARD DRIVER RELAY YAWNING"),
]

// A word in the middle has both signs of more words beside it.
fn check_words(tab: BrowserTab) {
  words = tab.texts(css(".word.next span")) + tab.texts(css(".word:not(.next) span"))
  for at in [0, words.size / 2, words.size - 1] {
    scroll_to(tab, words[at])
    check_tools(tab)
  }
}

test "on a touch screen of any size, each line opens at the top, and all of it can be reached" {
  set_time_limit(240s)

  // These are the limits, and the smallest windows that have each roomier layout.
  (width, height) =
    each((320, 454), (320, 568), (576, 577), (568, 260), (576, 260), (568, 320), (576, 512))
  tab = open_phone("/?line=2", width, height)
  tab.store(
    :local,
    "logbook",
    save_of(crowded.map(((number, words)) => entry(number, words: words))),
  )
  for (number, _) in crowded {
    tab.scroll_by(css(".tools"), 0.0, 1000.0)
    tab.tap("Lines")
    tab.type(css("#line-number"), "{number}")
    tab.press("enter")
    check_opening(tab)
    if tab.count(css(".word")) > 0 { check_words(tab) }
  }

  tab.tap("Send the train")
  wait(1s)
  tab.tap("Skip to the valley")
  check_tools(tab)
  wait(1s)
  tab.tap("Next line")
  check_opening(tab)
}
