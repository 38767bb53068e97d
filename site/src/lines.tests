// Going from line to line, and each line's address.
import test_tabs { css, open_tab }
import ./line { LineNumber }
import ./network
import ./plain_rules
import ./playing { heading, lay, open_from_map, open_muted, ride, stamps, track }
import ./sample_saves { open_with_save }

with test_tabs

test "each line keeps its own track and stamps, and the map shows them" {
  tab = open_tab("/")
  lay(tab, "REWARD DRIFTING GNOCCHI")
  ride(tab)
  tab.click("Next line")
  expect tab.is_visible("Line 2 · 1 car") and track(tab) == "SHELTER" and stamps(tab) == ""
  expect tab.count(css(".car")) == 1
  tab.click("Lines")
  expect tab.count(css(".postcard")) == 10 and tab.count(css(".postcard .inked")) == 2
  tab.click(css(`[aria-label="Winter Halt"]`))
  expect track(tab) == "WINTERWARDIFTINGOCCHI" and stamps(tab) == "Arrived, Express"
}

test "a three-car train backs over three letters" {
  tab = open_tab("/?line=6")
  expect tab.count(css(".car")) == 3 and tab.texts(css(".next-letters b")) == ["R", "E", "G"]
  lay(tab, "REGIONAL LANYARD DRAGONS SNOWBOARD DRAMATIC CITIZENS")
  expect track(tab) == "STRANGERIONALYARDGONSWBOARDMATICIZENS"
  ride(tab)
  expect stamps(tab) == "Arrived, All aboard"
}

test "line 999 leads on to the yards, and the last line leads back to the first" {
  (number, next, opening): (LineNumber, Str, Str) =
    each((999, "Line 1000 · 2 cars", "SHUNTER"), (1099, "Line 1 · 2 cars", "WINTER"))
  puzzle = network.find(number).puzzle
  way_down = plain_rules.ways_down(puzzle).first() else panic("there's no way down")
  tab = open_muted("/?line={number}")
  lay(tab, way_down.moves())
  ride(tab)
  tab.click("Next line")
  expect tab.is_visible(next) and track(tab) == opening
}

test "an uncharted line can be shared by its address, and is there at the next visit" {
  tab = open_tab("/")
  tab.click("Lines")
  tab.click("3 cars")
  words = tab.texts(css(".word"))
  expect tab.count(css(".car")) == 3 and words.size == 24
  expect open_tab(tab.address(), browser: "friend").texts(css(".word")) == words
  expect open_tab("/").texts(css(".word")) == words
}

test "a reload stays on its line, though another tab has played a different one since" {
  (first, second) = (open_muted(), open_tab("/?line=6"))
  lay(first, "REWARD")
  lay(second, "REGIONAL")
  first.reload()
  expect track(first) == "WINTERWARD"
}

test "however a line was reached, its address opens that line in another browser" {
  (address, opened) = each(("/", 6), ("/?line=0", 6), ("/?line=two", 6), ("/?line=3", 3))
  tab = open_with_save(`{"last_line":6,"entries":[]}`, address)
  expect heading(tab).starts_with("Line {opened} ") and tab.address() == "/?line={opened}"
  if each(false, true) { open_from_map(tab, "Goat Steps") }
  friend = open_tab(tab.address(), browser: "friend")
  expect friend.texts(css("hgroup")) == tab.texts(css("hgroup")) and tab.count(css("hgroup")) == 1
}

test "an address that names no line opens the first" {
  expect track(open_tab("/?line={each("0", "1100", "two")}")) == "WINTER"
}

test "an address may have zeros or a plus before its number, and is tidied" {
  (written, number) = each(("007", 7), ("%2B8", 8))
  tab = open_tab("/?line={written}")
  expect heading(tab).starts_with("Line {number} ") and tab.address() == "/?line={number}"
}

test "the line that was played last is the one that was opened last, even if nothing was laid" {
  tab = open_muted()
  lay(tab, "REWARD")
  open_from_map(tab, "Owl Leap")
  tab.click("Lines")
  expect tab.texts(css("dialog [aria-current='true'] b")) == ["7. Owl Leap"]
  expect heading(open_tab("/")) == "Line 7 · 1 car"
}
