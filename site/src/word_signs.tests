// The dead-end signs on the words, as they're seen on the page.
import random
import test_tabs { BrowserTab, css, open_tab }
import ./network
import ./plain_rules
import ./playing { lay, lever, message, open_from_map, open_muted, ride, stamps, track }

with test_tabs

// The words that show a sign. They have to be gold, and just the ones that are read out with it.
fn signed(tab: BrowserTab) -> Text {
  words = tab.texts(css(".word:has(.sign) span"))
  expect tab.texts(css(".word.next .sign")) == words.map(_ => Text("DEAD END"))
  expect tab.texts(css(".word[aria-description*='dead end'] span")) == words
  words.join(" ")
}

// Lays these words, and takes up the last.
fn try_out(tab: BrowserTab, words: Str) {
  lay(tab, words)
  tab.click("Take up")
}

test "a word that led to a dead end has a sign, and can be laid again from the keyboard" {
  tab = open_muted()
  expect signed(tab) == ""
  lay(tab, "RECIPE")
  warning = message(tab)
  expect warning.starts_with("Dead end!") and signed(tab) == ""
  tab.click("Take up")
  expect signed(tab) == "RECIPE"
  expect tab.attribute("RECIPE", "aria-description") == "6 letters, dead end"
  lay(tab, "RELAY")
  expect track(tab) == "WINTER" and signed(tab) == "RECIPE"
  for key in each("left", "right right right").words() { tab.press(key) }
  expect tab.is_focused("RECIPE")
  tab.press("enter")
  expect track(tab) == "WINTERCIPE" and message(tab) == warning
}

test "only a gold word shows its sign, which outlasts a ride and Start over" {
  tab = open_muted()
  try_out(tab, "RECIPE")
  lay(tab, "REWARD")
  expect signed(tab) == ""
  try_out(tab, "DREDGE")
  expect signed(tab) == "DREDGE"
  lay(tab, "DRIFTING GNOCCHI")
  ride(tab)
  expect stamps(tab) == "Arrived, Express"
  tab.click("Start over")
  expect signed(tab) == "RECIPE"
}

test "several words can have signs, and the word that led up to them has none" {
  tab = open_muted("/?line=9")
  try_out(tab, "LANYARD DRAGONS")
  expect signed(tab) == "DRAGONS"
  try_out(tab, "DRAINED")
  expect signed(tab) == "DRAGONS DRAINED"
  tab.click("Take up")
  expect signed(tab) == "" and tab.texts(css(".word.next span")).has("LANYARD")
}

test "a saved dead end counts, but signs aren't saved or shared, and opening a line forgets them" {
  tab = open_muted()
  lay(tab, "RECIPE")
  tab.reload()
  tab.click("Take up")
  expect signed(tab) == "RECIPE"
  tab.reload()
  expect signed(tab) == ""
  try_out(tab, "RECIPE")
  second = open_tab("/?line=1")
  expect signed(tab) == "RECIPE" and signed(second) == ""
  if each(true, false) { open_from_map(tab, "Goat Steps") }
  open_from_map(tab, "Winter Halt")
  expect signed(tab) == ""
}

test "a line that's opened at a dead end remembers just that one, even if it was open already" {
  tab = open_muted()
  try_out(tab, "RECIPE")
  lay(tab, "REWARD DREDGE")
  if each(true, false) { open_from_map(tab, "Goat Steps") }
  open_from_map(tab, "Winter Halt")
  tab.click("Take up")
  expect signed(tab) == "DREDGE"
  tab.click("Take up")
  expect signed(tab) == ""
}

test "a dead end that another tab lays counts here too, and its moves don't take down a sign" {
  first = open_muted()
  try_out(first, "RECIPE")
  second = open_tab("/?line=1")
  try_out(second, "REWARD DREDGE")
  expect signed(first) == "DREDGE" and signed(second) == "DREDGE"
  second.click("Take up")
  expect signed(first) == "RECIPE" and signed(second) == ""
}

test "a dead end in a save that the tab hadn't heard of counts only if it comes to be shown" {
  tab = open_muted()
  tab.store(:local, "logbook", `{"entries":[[1,{"words":["RECIPE"]}]]}`, is_heard: false)
  is_shown = each(true, false)
  if is_shown {
    tab.hide()
    tab.show()
  } else {
    lay(tab, "REWARD")
  }

  tab.click("Take up")
  expect track(tab) == "WINTER" and signed(tab) == if is_shown { "RECIPE" } else { "" }
}

test "a shunt's sign follows the lever, and a yard that only a shunt can leave earns none" {
  tab = open_muted("/?line=1000")
  try_out(tab, "+RELIEVED")
  expect signed(tab) == ""
  tab.press("s")
  expect lever(tab) == "Couple the car: on" and signed(tab) == "RELIEVED"
  tab.press("s")
  try_out(tab, "REVELER REPEATED")
  expect signed(tab) == "" and tab.texts(css(".word.next span")).has("REPEATED")
}

test "a word that led to a dead end has no sign where it can go on" {
  tab = open_muted("/?line=1000")
  try_out(tab, "REVELER REPORTER")
  expect signed(tab) == "REPORTER"

  // All aboard begins with +REPORTER.
  tab.click("Take up")
  tab.press("s")
  expect signed(tab) == "" and tab.texts(css(".word.next span")).has("REPORTER")
  tab.press("s")
  lay(tab, "REVELER")
  expect signed(tab) == "REPORTER"
}

test "as two tabs play and reload at random, each has signs for just the dead ends that it has shown" {
  set_time_limit(120s)
  (number, seed) = (each(1, 1000), each(0..2))
  puzzle = network.find(number).puzzle
  places = plain_rules.places(puzzle)
  dead_ends = places.filter(place => place.is_dead_end(puzzle)).map(place => place.moves())
  tabs = [open_muted("/?line={number}"), open_tab("/?line={number}")]
  var rng = random.new(seed), here = 0, seen = List.filled(2, Set<Text>()), signs = 0
  for _ in 0..40 {
    (mover, laid) = (rng.below(2), places[here].words.size)
    onward = places.filter(
      place => place.words.size == laid + 1 and place.moves().starts_with(places[here].moves())
    )
    if rng.below(10) == 0 {
      tabs[mover].reload()
      seen[mover].clear()
    } else if rng.choice(onward.filter(place => not place.is_in_valley(puzzle))) is some(next) {
      lay(tabs[mover], next.moves().words().list()[laid])
      here = places.find(next) else panic("it's one of the places")
    } else {
      tabs[mover].click("Start over")
      here = 0
    }

    now = places[here]
    for i, tab in tabs {
      if now.is_dead_end(puzzle) { seen[i].add(now.words[now.words.size - 1]) }
      expected = puzzle.words.filter(
        word => seen[i].has(word) and dead_ends.has("{now.moves()} {word}".trim())
      )
      expect signed(tab) == expected.join(" ")
      signs += expected.size
    }
  }

  expect signs > 0
}

test "a sign changes neither a hint nor the save" {
  (tab, fresh) = (open_muted(), open_tab("/", browser: "friend"))
  fresh.click("Sound")
  try_out(tab, "RECIPE")
  for shown in [tab, fresh] {
    try_out(shown, "REWARD")
    shown.click("Hint")
  }

  expect signed(tab) == "RECIPE" and message(tab) == message(fresh)
  expect tab.stored(:local, "logbook") == fresh.stored(:local, "logbook")
}

test "a sign fits on its button, clear of the word and its length, and moves no other word" {
  set_time_limit(120s)
  tab = open_muted("/?line=1000")
  (width, height) = each((375, 667), (320, 568), (667, 375), (1280, 800))
  tab.resize(width, height)
  lay(tab, "+REPORTER")
  sizes = tab.bounding_boxes(css(".word")).map(box => (box.width, box.height))
  try_out(tab, "RETALIATES")
  expect signed(tab) == "RETALIATES"
  expect tab.bounding_boxes(css(".word")).map(box => (box.width, box.height)) == sizes

  button = tab.bounding_box("RETALIATES")
  parts = ["span", "small", ".sign"].map(part => tab.bounding_box(css(".word:has(.sign) {part}")))
  for i, part in parts {
    expect button.x <= part.x and part.x + part.width <= button.x + button.width
    expect button.y <= part.y and part.y + part.height <= button.y + button.height
    expect part.height >= 10.0 and not parts[..i].any(other => other.overlaps(part))
  }

  expect not tab.overflows_horizontally(css("html"))
    and not tab.overflows_horizontally(css(".panel"))
}

test "the help explains the sign" {
  tab = open_muted()
  tab.click("Help")
  expect tab.is_visible("Heed the signs.") and tab.has_text(css("dialog"), "red DEAD END sign")
}
