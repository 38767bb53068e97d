// What the player needs has to be in sight, and not just somewhere in the page.
import test_tabs { BrowserTab, css }
import ./playing { open_muted }

with test_tabs

// Line 8's list is among the longest, so the panel has to scroll.
fn open_sized(width: Int, height: Int) -> BrowserTab {
  tab = open_muted("/?line=8")
  tab.resize(width, height)
  tab
}

fn is_above(tab: BrowserTab, upper: Str, lower: Str) -> Bool {
  box = tab.bounding_box(css(upper))
  box.y + box.height <= tab.bounding_box(css(lower)).y
}

test "on a small laptop, a hint can be read after the list has been scrolled" {
  tab = open_sized(1024, 600)
  tab.click("WEASEL")
  tab.click("Hint")
  expect is_above(tab, "header", ".signal-box p")
}

test "on a small laptop, the word that an arrow key picks isn't behind the buttons" {
  tab = open_sized(1024, 600)
  tab.press("right")
  expect is_above(tab, ".word:focus", ".tools")
}

test "the cliff still shows when the page is zoomed to four times its size" {
  expect open_sized(320, 256).bounding_box(css(".stage")).width >= 200.0
}
