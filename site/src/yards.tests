// Shunter's Drop, as it's played on the page.
import test_tabs { BrowserTab, css }
import ./playing { heading, lay, lever, message, open_muted, outline, track }

with test_tabs

fn open_after(moves: Str) -> BrowserTab {
  tab = open_muted("/?line=1000")
  lay(tab, moves)
  tab
}

fn letters_on(tab: BrowserTab, spots: [(Int, Int)]) -> Text {
  spots
    .flat_map(
      ((column, depth)) => tab.texts(
        css(".plate[transform='translate({52 * column} {20 * depth})']")
      )
    )
    .join("")
}

test "the marks, endings and refusals follow the lever, and a shunt couples the car" {
  tab = open_after("REPORTER")
  ending = css(".word[aria-label='REPORTER'] u")
  expect lever(tab) == "Couple the car: off" and tab.texts(css(".peg")) == ["7"]
  expect message(tab).starts_with("REPORTER would stop in midair.") and tab.texts(ending) == ["ER"]

  tab.press("s")
  expect lever(tab) == "Couple the car: on" and not message(tab).contains("midair")
  expect tab.texts(css(".peg")) == ["8"] and tab.texts(ending) == ["TER"]
  expect heading(tab) == "Line 1000 · 2 cars" and tab.texts(css(".next-letters b")) == ["R", "E"]
  lay(tab, "REVELER")
  expect message(tab).starts_with("REVELER would stop in midair.")
  lay(tab, "REST")
  expect message(tab).starts_with("REST is too short")

  lay(tab, "REPORTER")
  expect letters_on(tab, [(9, 4), (8, 4), (7, 5), (6, 6), (5, 7), (4, 8), (3, 8), (2, 8)])
    == "REPORTER"
  expect heading(tab) == "Line 1000 · 3 cars"
    and tab.texts(css(".next-letters b")) == ["R", "E", "T"]
  expect lever(tab) == "Couple the car: Three cars can't couple another."
  before = tab.screen()
  tab.press("s")
  expect tab.screen() == before
}

test "the outline and the words that would follow it change with the lever" {
  tab = open_after("")
  tab.hover("REPORTER")
  expect outline(tab) == "PORTER" and tab.count(css(".cross")) == 1
  expect tab.texts(css(".would-follow span"))
    == ["RECEIVER", "RELIEVED", "REPEATED", "REST", "REVELER"]
  tab.press("s")
  expect outline(tab) == "PORTER" and tab.count(css(".cross")) == 0
  expect tab.texts(css(".would-follow span")) == ["RETALIATES", "RETIRED"]
}

test "RETIRED is gold only where just two of its letters are the last word's reversed" {
  tab = open_after("RETIRED")
  expect not tab.texts(css(".word.next span")).has("RETIRED") and track(tab) == "SHUNTER"
  expect message(tab)
    == "RETIRED begins with 3 of SHUNTER's letters reversed, and the train has just 2 cars."
  lay(tab, "REVELER RECEIVER")
  expect tab.texts(css(".word.next span")).has("RETIRED")
  lay(tab, "RETIRED")
  expect tab.is_visible("Send the train") and lever(tab) == "no lever"
}

test "the lever goes off when the track changes or a line opens, and not for a hint or a refusal" {
  tab = open_after("REVELER")
  tab.press("s")
  tab.click("Hint")
  lay(tab, "DEEPEN")
  expect lever(tab) == "Couple the car: on"
  match each("Take up", "Start over", "S", "reload", "map") {
    "S" => tab.press("s")
    "reload" => tab.reload()
    "map" => {
      tab.click("Lines")
      tab.click("Shunter's Drop")
    }
    button => tab.click(button)
  }

  expect lever(tab) == "Couple the car: off"
}

test "away from a yard S does nothing" {
  tab = open_muted()
  before = tab.screen()
  tab.press("s")
  expect lever(tab) == "no lever" and tab.screen() == before
}
