// A line opens ready to play on touch screens down to 320 by 454, or 568 by 260 on their side.
import test_tabs { BoundingBox, BrowserTab, css, open_blank_tab }
import ./playing { stamps }

with test_tabs

fn open_phone(address: Str, width: Int, height: Int) -> BrowserTab {
  tab = open_blank_tab()
  tab.add_touch_screen()
  tab.resize(width, height)
  tab.store(:local, "sound", "false")
  tab.visit(address)
  tab
}

fn bottom(box: BoundingBox) -> F64 { box.y + box.height }

// Pointing fails if the spot is off the screen, or something else is in front of it.
fn check_uncovered(tab: BrowserTab, target: Str) {
  box = tab.bounding_box(target)
  tab.point_at(target, 4.0, 3.0)
  tab.point_at(target, box.width - 4.0, box.height - 3.0)
}

fn check_tools(tab: BrowserTab) {
  check_uncovered(tab, css(".tools"))
  expect not tab.overflows_horizontally(css("html, .panel, .tools, .tools button"))
}

fn check_opening(tab: BrowserTab) {
  expect tab.bounding_box(css("hgroup")).y > tab.bounding_box(css(".panel")).y
  check_uncovered(tab, css("hgroup"))
  check_tools(tab)
  first_row = tab.bounding_boxes(css(".word")).map(bottom).min() else panic("there are no words")
  if first_row > tab.bounding_box(css(".more-words.below")).y {
    check_uncovered(tab, css(".more-words.below"))
  }
}

// Scrolls until the word is just above the sign of more words.
fn scroll_to(tab: BrowserTab, word: Str) {
  sign = tab.bounding_box(css(".more-words.below"))
  tab.scroll_by(css(".tools"), 0.0, (bottom(tab.bounding_box(word)) - sign.y).ceil())
  check_uncovered(tab, word)
}

test "on the smallest phones, line 1 opens with something to pick in sight, and can be played" {
  set_time_limit(120s)
  (width, height) = each((320, 454), (320, 480), (568, 260), (740, 280))
  tab = open_phone("/?line=1", width, height)
  expect tab.texts(css(".tools button")) == ["Take up", "Start over", "Hint"]
  check_opening(tab)
  for word in ["REWARD", "DRIFTING", "GNOCCHI"] {
    scroll_to(tab, word)
    tab.tap(word)
    check_tools(tab)
  }

  check_uncovered(tab, "Send the train")
  tab.tap("Send the train")
  tab.tap("Skip to the valley")
  expect stamps(tab) == "Arrived, Express"
}

test "a line opens at the top of its list, however far the last one was scrolled" {
  tab = open_phone("/?line=8", 375, 667)
  tab.scroll_by(css(".tools"), 0.0, 1000.0)
  check_uncovered(tab, css(".more-words.above"))
  tab.tap("Lines")
  tab.tap("Midnight Mail")
  check_opening(tab)
  for part in [css("h2"), css("[aria-label='Stamps']"), tab.texts(css(".word.next span"))[0]] {
    check_uncovered(tab, part)
  }

  expect tab.bounding_box(css(".more-words.above")) == tab.bounding_box(css(".cover.above"))
}
