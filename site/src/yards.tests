// Shunter's Drop, as it's played on the page.
import test_tabs { BrowserTab, css }
import ./playing {
  heading, lay, lever, message, open_from_map, open_muted, outline, ride, stamps, track,
}

with test_tabs

fn open_after(moves: Str) -> BrowserTab {
  tab = open_muted("/?line=1000")
  lay(tab, moves)
  tab
}

fn letters_on(tab: BrowserTab, spots: [(Int, Int)]) -> Text {
  spots
    .flat_map(
      ((column, depth)) => tab.texts(
        css(".plate[transform='translate({52 * column} {20 * depth})']")
      )
    )
    .join("")
}

test "the marks, endings and refusals follow the lever, and a shunt couples the car" {
  tab = open_after("REPORTER")
  ending = css(".word[aria-label='REPORTER'] u")
  expect lever(tab) == "Couple the car: off" and tab.texts(css(".peg")) == ["7"]
  expect message(tab).starts_with("REPORTER would stop in midair.") and tab.texts(ending) == ["ER"]

  tab.press("s")
  expect lever(tab) == "Couple the car: on" and not message(tab).contains("midair")
  expect tab.texts(css(".peg")) == ["8"] and tab.texts(ending) == ["TER"]
  expect heading(tab) == "Line 1000 · 2 cars" and tab.texts(css(".next-letters b")) == ["R", "E"]
  lay(tab, "REVELER")
  expect message(tab).starts_with("REVELER would stop in midair.")
  lay(tab, "REST")
  expect message(tab).starts_with("REST is too short")

  lay(tab, "REPORTER")
  expect letters_on(tab, [(9, 4), (8, 4), (7, 5), (6, 6), (5, 7), (4, 8), (3, 8), (2, 8)])
    == "REPORTER"
  expect heading(tab) == "Line 1000 · 3 cars"
    and tab.texts(css(".next-letters b")) == ["R", "E", "T"]
  expect lever(tab) == "Couple the car: Three cars can't couple another."
  before = tab.screen()
  tab.press("s")
  expect tab.screen() == before
}

test "the outline and the words that would follow it change with the lever" {
  tab = open_after("")
  tab.hover("REPORTER")
  expect outline(tab) == "PORTER" and tab.count(css(".cross")) == 1
  expect tab.texts(css(".would-follow span"))
    == ["RECEIVER", "RELIEVED", "REPEATED", "REST", "REVELER"]
  tab.press("s")
  expect outline(tab) == "PORTER" and tab.count(css(".cross")) == 0
  expect tab.texts(css(".would-follow span")) == ["RETALIATES", "RETIRED"]
}

test "RETIRED is gold only where just two of its letters are the last word's reversed" {
  tab = open_after("RETIRED")
  expect not tab.texts(css(".word.next span")).has("RETIRED") and track(tab) == "SHUNTER"
  expect message(tab)
    == "RETIRED begins with 3 of SHUNTER's letters reversed, and the train has just 2 cars."
  lay(tab, "REVELER RECEIVER")
  expect tab.texts(css(".word.next span")).has("RETIRED")
  lay(tab, "RETIRED")
  expect tab.is_visible("Send the train") and lever(tab) == "no lever"
}

test "the lever goes off when the track changes or a line opens, and not for a hint or a refusal" {
  tab = open_after("REVELER")
  tab.press("s")
  tab.click("Hint")
  lay(tab, "DEEPEN")
  expect lever(tab) == "Couple the car: on"
  match each("Take up", "Start over", "S", "reload", "map") {
    "S" => tab.press("s")
    "reload" => tab.reload()
    "map" => open_from_map(tab, "Shunter's Drop")
    button => tab.click(button)
  }

  expect lever(tab) == "Couple the car: off"
}

test "the help explains yards and their key, which does nothing while the help is open" {
  tab = open_after("")
  tab.click("Help")
  expect tab.is_visible("Shunt at a yard.") and tab.is_visible("Work a yard's lever")
  tab.press("s")
  tab.press("escape")
  expect lever(tab) == "Couple the car: off"
}

test "a line with yards stands up to clicking at random" {
  set_time_limit(120s)
  open_after("").run_random_steps(80)
}

test "holding S down works the lever just once" {
  tab = open_after("")
  tab.key_down("s")
  for _ in 0..3 { tab.key_repeat("s") }
  tab.key_up("s")
  expect lever(tab) == "Couple the car: on"
}

test "away from a yard S does nothing" {
  tab = open_muted()
  before = tab.screen()
  tab.press("s")
  expect lever(tab) == "no lever" and tab.screen() == before
}

test "a yard that no word can leave is a dead end, with the lever on or off" {
  tab = open_after("REVELER REPORTER")
  if each(false, true) { tab.press("s") }
  expect message(tab).starts_with(
    "Dead end! No unused word that begins RE (but not RET) can reach a ledge, with the lever on or off."
  )
  lay(tab, "RETIRED")
  expect message(tab).starts_with("RETIRED begins with 3 of REPORTER's letters reversed")
  expect message(tab).contains("dead end") and tab.count(css(".dead-end")) == 1
}

test "a yard that only a shunt can leave is no dead end, and the page says what to do" {
  tab = open_after("REVELER REPEATED")
  expect message(tab)
    == "A word can leave only if a car is left. Work the lever, and pick one that begins DE (but not DET)."
  expect tab.count(css(".dead-end")) == 0 and tab.count(css(".signal-box.stop")) == 0
  lay(tab, "DEEPEN")
  expect message(tab)
    == "DEEPEN would stop in midair. Every car needs a ledge under it. A word can leave only if a car is left."
  tab.click("Hint")
  expect message(tab) == "To reach the valley, leave a car and lay DEEPEN next."
  tab.press("s")
  expect lever(tab) == "Leave a car: on" and tab.texts(css(".hinted span")) == ["DEEPEN"]
  lay(tab, "DEEPEN")
  expect letters_on(tab, [(10, 13), (9, 13), (8, 14), (7, 15), (6, 16), (5, 17)]) == "DEEPEN"
  expect heading(tab) == "Line 1000 · 1 car"
}

test "a hint says whether to shunt, and All aboard takes one" {
  tab = open_after("")
  tab.click("Hint")
  expect message(tab) == "To reach the valley, lay REVELER next, without coupling the car."
  lay(tab, "REVELER RECEIVER RETIRED")
  ride(tab)
  tab.click("Start over")
  lay(tab, "REVELER")
  tab.click("Hint")
  expect message(tab)
    == "For the All aboard stamp, take up 1 word, couple the car and lay REPORTER instead."
  tab.click("Take up")
  lay(tab, "+REPORTER RETIRED DERAILED DELEGATES")
  ride(tab)
  expect tab.count(css(".car")) == 3 and stamps(tab) == "Arrived, All aboard"
  expect tab.texts(css(".ticket p")) == ["4 words laid · 2 of 2 passengers"]
}
