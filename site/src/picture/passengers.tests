import test_tabs { BrowserTab, css, wait }
import ../playing { lay, open_muted, ride }

fn are_apart(tab: BrowserTab, people: Str, things: Str) -> Bool {
  boxes = tab.bounding_boxes(css(things))
  tab.bounding_boxes(css(people)).all(person => not boxes.any(box => box.overlaps(person)))
}

test "on line 8, no passenger covers a buffer stop" with test_tabs {
  tab = open_muted("/?line=8")
  lay(tab, "NORMAL LAVENDER REWRITTEN")
  wait(5s)
  expect tab.count(css(".waiting")) == 3 and are_apart(tab, ".person", ".buffer")
}

test "on line 8, the passengers get off clear of the houses" with test_tabs {
  tab = open_muted("/?line=8")
  lay(tab, "NORMAL LAVENDER REWRITTEN NEPHEW WEASEL LEMON NOTICE")
  ride(tab)
  wait(5s)
  expect tab.count(css(".delivered")) == 3 and are_apart(tab, ".person", ".roof, .wall, .buffer")
}
