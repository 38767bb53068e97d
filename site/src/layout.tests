// What the player needs has to be in sight, and not just somewhere in the page.
import test_tabs { BrowserTab, css, open_blank_tab }
import ./network
import ./plain_rules
import ./playing { lay, open_muted }

with test_tabs

// Line 8's list is among the longest, so the panel has to scroll.
fn open_sized(width: Int, height: Int) -> BrowserTab {
  tab = open_muted("/?line=8")
  tab.resize(width, height)
  tab
}

fn is_above(tab: BrowserTab, upper: Str, lower: Str) -> Bool {
  box = tab.bounding_box(css(upper))
  box.y + box.height <= tab.bounding_box(css(lower)).y
}

test "on a small laptop, a hint can be read after the list has been scrolled" {
  tab = open_sized(1024, 600)
  tab.click("WEASEL")
  tab.click("Hint")
  expect is_above(tab, "header", ".signal-box p")
}

test "on a small laptop, the word that an arrow key picks isn't behind the buttons" {
  tab = open_sized(1024, 600)
  tab.press("right")
  expect is_above(tab, ".word:focus", ".tools")
}

test "on a phone on its side, Send the train isn't behind the signal box" {
  (tab, puzzle) = (open_sized(568, 260), network.find(8).puzzle)
  ways_down = plain_rules.ways_down(puzzle)
  longest = ways_down.max_by(place => place.words.size) else panic("there's no way down")
  for word in longest.words { tab.press_in(word, "enter") }
  expect is_above(tab, ".signal-box", ".go") and is_above(tab, ".go", ".tools")
}

test "the cliff still shows when the page is zoomed to four times its size" {
  expect open_sized(320, 256).bounding_box(css(".stage")).width >= 200.0
}

fn is_in_window(tab: BrowserTab, selector: Str, width: Int, height: Int) -> Bool {
  box = tab.bounding_box(css(selector))
  0.0 <= box.x <= F64(width) - box.width and 0.0 <= box.y <= F64(height) - box.height
}

test "in a window of any shape, the cliff has room and nothing covers the word that has the focus" {
  set_time_limit(120s)

  // The last three are too small for everything to be in sight at once.
  (width, height, shows_all) = each(
    (1366, 600, true),
    (1024, 520, true),
    (600, 620, true),
    (768, 1024, true),
    (320, 568, true),
    (568, 260, true),
    (320, 256, false),
    (320, 340, false),
    (640, 200, false),
  )
  tab = open_sized(width, height)
  stage = tab.bounding_box(css(".stage"))
  expect min(stage.width, stage.height) >= 200.0
  expect not tab.overflows_horizontally(css("html"))
    and not tab.overflows_horizontally(css(".panel"))

  // This goes down all 27 words and back, and then round the gold ones.
  tab.focus("DEPUTIES")
  for key in ("tab ".repeat(26) + "shift+tab ".repeat(26) + "right ".repeat(5)).words() {
    tab.press(key)
    expect is_in_window(tab, ".word:focus", width, height)
    expect is_above(tab, ".signal-box", ".word:focus") and is_above(tab, ".word:focus", ".tools")
    word = tab.bounding_box(css(".word:focus"))
    expect not tab.bounding_boxes(css(".more-words span")).any(sign => sign.overlaps(word))
    if shows_all {
      expect is_above(tab, "header", ".signal-box p") and is_in_window(tab, ".stage", width, height)
    }
  }
}

// A box's height has the line's spacing in it, so this compares the same digits by their width.
fn check_length_marks(tab: BrowserTab) {
  for length in tab.texts(css(".peg")) {
    if not tab.is_visible(css(".word small", text: length)) { continue }
    on_button = tab.bounding_boxes(css(".word:not(.used) small", text: length))[0]
    expect tab.bounding_box(css(".peg text", text: length)).width >= on_button.width
  }
}

test "on a phone, the length marks' digits are as large as those on the words" {
  tab = open_sized(375, 667)
  expect tab.texts(css(".peg")) == ["6", "9"]
  check_length_marks(tab)
}

test "on a phone, the length marks are large enough on a cliff of any height, and stay apart" {
  set_time_limit(120s)

  // The map has the tallest cliff, and the last four have the uncharted lines' four heights.
  tab = open_muted("/?line={each(1, 2, 3, 4, 5, 6, 7, 8, 9, 1000, 10, 11, 12, 1001)}")
  tab.resize(375, 667)
  check_length_marks(tab)
  marks = tab.bounding_boxes(css(".peg"))
  for i in 1..marks.size { expect not marks[i].overlaps(marks[i - 1]) }
}

// Whether the sign of more words in that direction is in view, with nothing in front of it.
fn shows_more(tab: BrowserTab, direction: Str) -> Bool {
  sign = ".more-words.{direction} span"
  tab.count(css(sign)) == 1
    and is_above(tab, ".signal-box", sign)
    and is_above(tab, sign, ".tools")
    and not tab.bounding_box(css(sign)).overlaps(tab.bounding_box(css(".cover.{direction}")))
}

test "a phone that shows only the first words says that there are more below" {
  expect shows_more(open_sized(375, 667), "below")
}

test "a sign says that there are more words above or below, just when some are out of sight" {
  set_time_limit(120s)

  // A touch screen has taller buttons. The last window has room for every word.
  (width, height, has_touch) = each(
    (375, 667, false),
    (375, 667, true),
    (320, 568, true),
    (667, 375, true),
    (1024, 520, false),
    (1024, 520, true),
    (1280, 800, false),
  )
  tab = open_blank_tab()
  if has_touch { tab.add_touch_screen() }
  tab.visit("/?line=8")
  tab.resize(width, height)
  for distance in [0.0, 130.0, 1000.0, -1000.0] {
    tab.scroll_by(css(".signal-box"), 0.0, distance)
    (box, tools) = (tab.bounding_box(css(".signal-box")), tab.bounding_box(css(".tools")))
    words = tab.bounding_boxes(css(".word"))

    // A sign slides out as the words nearest to it go in, so this leaves out that short stretch.
    hidden_above = words.map(word => box.y + box.height - word.y).max() else 0.0
    hidden_below = words.map(word => word.y + word.height - tools.y).max() else 0.0
    for (direction, hidden) in [("above", hidden_above), ("below", hidden_below)] {
      if not (0.0 < hidden < 12.0) { expect shows_more(tab, direction) == (hidden > 0.0) }
    }
  }
}

test "in a window of any shape, the lever stays in view, clear of the cliff and its valley floor" {
  set_time_limit(120s)

  // The lever is at its widest with three cars at a spare. Line 1001 is as tall as any with yards.
  number = each(1000, 1001)
  puzzle = network.find(number).puzzle
  yards = plain_rules.places(puzzle).filter(place => place.yard(puzzle) is not none)
  tab = open_muted("/?line={number}")
  lay(tab, yards.max_by(place => place.cars())?.moves() else panic("no yard can be reached"))
  for (width, height) in [
    (1280, 800), (1024, 520), (768, 1024), (375, 667), (320, 568), (667, 375), (568, 260),
  ] {
    tab.resize(width, height)
    tab.scroll_by(css(".signal-box"), 0.0, 1000.0)
    expect is_in_window(tab, ".lever", width, height)
    expect tab.bounding_box(css(".lever")).y >= tab.bounding_box(css(".meadow")).y
  }
}
