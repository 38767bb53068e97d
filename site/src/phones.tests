// A line opens ready to play on touch screens down to 320 by 454, or 568 by 260 on their side.
import test_tabs { BoundingBox, BrowserTab, css, open_blank_tab, wait }
import ./playing { stamps }
import ./sample_saves { entry, save_of }

with test_tabs

fn open_phone(address: Str, width: Int, height: Int) -> BrowserTab {
  tab = open_blank_tab()
  tab.add_touch_screen()
  tab.resize(width, height)
  tab.store(:local, "sound", "false")
  tab.visit(address)
  tab
}

fn bottom(box: BoundingBox) -> F64 { box.y + box.height }

// If a spot is off the screen or behind something, pointing at it scrolls the heading, or fails.
fn check_uncovered(tab: BrowserTab, target: Str) {
  (box, heading) = (tab.bounding_box(target), tab.bounding_box(css("hgroup")))
  tab.point_at(target, 4.0, 3.0)
  tab.point_at(target, box.width - 4.0, box.height - 3.0)
  expect tab.bounding_box(css("hgroup")) == heading
}

fn check_tools(tab: BrowserTab) {
  check_uncovered(tab, css(".tools"))
  expect not tab.overflows_horizontally(css("html, .panel, .signal-box, .tools, .tools button"))
}

fn check_opening(tab: BrowserTab) {
  expect tab.bounding_box(css("hgroup")).y > tab.bounding_box(css(".panel")).y
  check_uncovered(tab, css("hgroup"))
  check_tools(tab)
  if tab.is_visible("Send the train") {
    check_uncovered(tab, "Send the train")
    return
  }

  first_row = tab.bounding_boxes(css(".word")).map(bottom).min() else panic("there are no words")
  if first_row > tab.bounding_box(css(".more-words.below")).y {
    check_uncovered(tab, css(".more-words.below"))
  }
}

// Scrolls until the word is just above the sign of more words.
fn scroll_to(tab: BrowserTab, word: Str) {
  sign = tab.bounding_box(css(".more-words.below"))
  tab.scroll_by(css(".tools"), 0.0, (bottom(tab.bounding_box(word)) - sign.y).ceil())
  (box, panel) = (tab.bounding_box(word), tab.bounding_box(css(".panel")))
  expect panel.y <= box.y and bottom(box) <= bottom(panel)
  expect not tab.bounding_boxes(css(".signal-box, .more-words, .tools"))
    .any(part => part.overlaps(box))
}

test "on the smallest phones, line 1 opens with something to pick in sight, and can be played" {
  set_time_limit(120s)
  (width, height) = each((320, 454), (320, 480), (568, 260), (740, 280))
  tab = open_phone("/?line=1", width, height)
  expect tab.texts(css(".tools button")) == ["Take up", "Start over", "Hint"]
  check_opening(tab)
  for word in ["REWARD", "DRIFTING", "GNOCCHI"] {
    scroll_to(tab, word)
    tab.tap(word)
    check_tools(tab)
  }

  check_uncovered(tab, "Send the train")
  tab.tap("Send the train")
  wait(1s)
  tab.tap("Skip to the valley")
  expect stamps(tab) == "Arrived, Express"
}

test "a line opens at the top of its list, however far the last one was scrolled" {
  tab = open_phone("/?line=8", 375, 667)
  tab.scroll_by(css(".tools"), 0.0, 1000.0)
  check_uncovered(tab, css(".more-words.above"))
  tab.tap("Lines")
  tab.tap("Midnight Mail")
  check_opening(tab)
  for part in [css("h2"), css("[aria-label='Stamps']"), tab.texts(css(".word.next span"))[0]] {
    check_uncovered(tab, part)
  }

  expect tab.bounding_box(css(".more-words.above")) == tab.bounding_box(css(".cover.above"))
}

// These take the most room: the longest list, the longest name, the longest greeting and warning,
// the longest word with three cars, and a track that's ready for the train.
const crowded: List<(Int, Text)> = [
  (8, ""),
  (1062, ""),
  (1077, ""),
  (1091, "DECORATOR +ROSETTES"),
  (993, "STENCIL LICENSES SESSIONS SNOWMOBILES"),
  (1, "REWARD DRIVER RELAY YAWNING"),
]

// A word in the middle has both signs of more words beside it.
fn check_words(tab: BrowserTab) {
  words = tab.texts(css(".word.next span")) + tab.texts(css(".word:not(.next) span"))
  for at in [0, words.size / 2, words.size - 1] {
    scroll_to(tab, words[at])
    check_tools(tab)
  }
}

test "on a touch screen of any size, each line opens at the top, and all of it can be reached" {
  set_time_limit(240s)

  // These are the limits, and the smallest windows that have each roomier layout.
  (width, height) =
    each((320, 454), (320, 568), (576, 577), (568, 260), (576, 260), (568, 320), (576, 512))
  tab = open_phone("/?line=2", width, height)
  tab.store(
    :local,
    "logbook",
    save_of(crowded.map(((number, words)) => entry(number, words: words))),
  )
  for (number, _) in crowded {
    tab.scroll_by(css(".tools"), 0.0, 1000.0)
    tab.tap("Lines")
    tab.type(css("#line-number"), "{number}")
    tab.press("enter")
    check_opening(tab)
    if tab.count(css(".word")) > 0 { check_words(tab) }
  }

  tab.tap("Send the train")
  wait(1s)
  tab.tap("Skip to the valley")
  check_tools(tab)
  wait(1s)
  tab.tap("Next line")
  check_opening(tab)
}
