import test_tabs { BrowserTab, css }
import ../playing { lay, message, open_muted, ride, track }
import ../sample_saves { entry, save_of }

with test_tabs

// The stamps come as another tab's save, so the map has to follow that too.
fn open_map_with(stamp: Str, numbers: [Int]) -> BrowserTab {
  tab = open_muted()
  tab.store(:local, "logbook", save_of(numbers.map(number => entry(number, stamps: stamp))))
  tab.click("Lines")
  tab
}

// Each played cliff's words, and then a mark for each of its three stamps.
fn played(tab: BrowserTab) -> List<Text> {
  tab.texts(css(".played-cliff b")).map(name => {
    row = ".played-cliff[aria-label='{name}']"
    marks = List.filled_by(tab.count(css("{row} .seal")), i => {
      if tab.count(css("{row} .seal.inked:nth-child({i + 1})")) == 1 { 'x' } else { '-' }
    })

    "{name}, {tab.texts(css("{row} small")).join("")}, {marks.map(mark => "{mark}").join("")}"
  })
}

test "the map lists the uncharted lines that have track or a stamp, lowest first" {
  set_time_limit(120s)
  tab = open_muted()
  lay(tab, "REWARD")
  tab.click("Lines")
  expect played(tab).is_empty() and not tab.is_visible("Played cliffs")

  tab.visit("/?line=404")
  lay(tab, "REDUCED DEVOTES SEMAPHORE ERUPTION NOTICE")
  ride(tab)
  tab.click("Start over")
  tab.visit("/?line=77")
  lay(tab, "REKINDLES")
  tab.visit("/?line=999")
  tab.click("Lines")
  expect played(tab) == ["Line 77, 2 cars, ---", "Line 404, 2 cars, xx-"]
  expect tab.is_visible("Played cliffs")
  expect tab.attribute("Line 404", "aria-description") == "2 cars, 2 of 3 stamps"

  tab.click("Line 77")
  expect track(tab) == "TURNOVERKINDLES" and tab.address() == "/?line=77"
  tab.click("Take up")
  tab.click("Lines")
  expect played(tab) == ["Line 404, 2 cars, xx-"]
}

test "a saved number that's no uncharted line's isn't listed" {
  tab = open_map_with("arrived", [-1, 0, 9, 10, 1100])
  expect played(tab) == ["Line 10, 1 car, x--"]
}

test "with all 1089 listed, few are drawn at once, and the last and the other controls are at hand" {
  set_time_limit(120s)
  tab = open_map_with("express", List.filled_by(1090, i => i + 10))
  (width, height) = each((1280, 800), (375, 667))
  tab.resize(width, height)
  list = tab.bounding_box(css(".played"))
  expect tab.count(css(".played-cliff")) < 60 and list.height < F64(height) * 0.6
  expect not tab.overflows_horizontally(css("dialog"))
  for control in tab.bounding_boxes(css("dialog :is(button, input):not(.played-cliff)")) {
    expect control.y + control.height <= list.y
  }

  // Tab goes on past the rows that were drawn at first.
  tab.focus("Line 10")
  for _ in 0..60 { tab.press("tab") }
  expect tab.is_focused("Line 70")

  tab.scroll_by(css(".played"), 0.0, 100000.0)
  tab.click("Line 1099")
  expect tab.is_visible("Line 1099 · 1 car")
}

const number_box = "Or open a line by its number"
const numbers_there_are = "Lines run from 1 to 1099."

fn enter_number(tab: BrowserTab, typed: Str, by_button: Bool) {
  tab.type(number_box, typed)
  if by_button { tab.click("Open") } else { tab.press_in(number_box, "enter") }
}

test "the box opens a line by its number, and answers anything else with the numbers there are" {
  (tab, by_button) = (open_muted(), each(false, true))
  lay(tab, "REWARD")
  tab.click("Lines")
  expect not tab.is_visible(numbers_there_are)
  for typed in ["0", "1100", "4.5", "abc", ""] {
    enter_number(tab, typed, by_button)
    expect tab.is_visible("Choose a line") and tab.is_visible(numbers_there_are)
    expect tab.address() == "/?line=1"
  }

  enter_number(tab, " 404 ", by_button)
  expect tab.texts(css("h2")) == ["Debater Heights"] and tab.address() == "/?line=404"
  expect track(tab) == "DEBATER" and not tab.is_visible("Dismiss")
}

test "a number in the box may begin with zeros, but not with a plus" {
  tab = open_muted()
  tab.click("Lines")
  enter_number(tab, "+9", false)
  expect tab.is_visible(numbers_there_are) and tab.address() == "/?line=1"
  enter_number(tab, "009", false)
  expect tab.texts(css("h2")) == ["Midnight Mail"] and tab.address() == "/?line=9"
}

test "keys that are pressed in the box don't reach the game" {
  tab = open_muted()
  lay(tab, "REWARD")
  before = message(tab)
  tab.click("Lines")
  tab.type(number_box, "4")
  for key in "backspace backspace left right h enter".words() { tab.press_in(number_box, key) }
  expect tab.is_focused(number_box)
  tab.press("escape")
  expect track(tab) == "WINTERWARD" and message(tab) == before
}

test "Enter in the box lays no word, even if it's held and a word had the focus before" {
  tab = open_muted()
  tab.press("right")
  tab.fire_event("Lines", "click")
  tab.type(number_box, "1")
  tab.key_down("enter")
  for _ in 0..3 { tab.key_repeat("enter") }
  tab.key_up("enter")
  expect track(tab) == "WINTER" and not tab.is_visible("Choose a line")
}

test "the box opens the lines with yards" {
  tab = open_muted()
  tab.click("Lines")
  enter_number(tab, "1000", false)
  expect tab.texts(css("h2")) == ["Shunter's Drop"] and track(tab) == "SHUNTER"
  tab.click("Lines")
  enter_number(tab, "1099", false)
  expect tab.address() == "/?line=1099"
}

test "line 1000 has the tenth postcard, and a played cliff with yards says so" {
  tab = open_map_with("arrived", [1000, 1001, 1100])
  expect tab.texts(css(".postcard:nth-child(10) b")) == ["1000. Shunter's Drop"]
  expect tab.count(css(".postcard .inked")) == 1
  expect tab.count(css(".postcard:nth-child(10) .inked:first-child")) == 1
  expect played(tab) == ["Line 1001, 2 cars, yards, x--"]
}

test "each button for a random cliff opens another of its own kind" {
  set_time_limit(120s)
  (button, first, last) = each(("Yards", 1001, 1099), ("2 cars", 10, 999))
  tab = open_muted()
  for _ in 0..12 {
    before = tab.address()
    tab.click("Lines")
    tab.click(button)
    number = tab.address().strip_prefix("/?line=")?.to_int() else panic("it names no line")
    expect first <= number <= last and tab.address() != before
  }
}
