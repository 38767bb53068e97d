// The outline of the word that has the pointer or the focus.
import random
import test_tabs { css, open_tab }
import ./playing { lay, open_muted, outline, track }

with test_tabs

test "pointing at a word outlines it, and marks the words whose letters would follow it" {
  tab = open_tab("/")
  tab.hover("REWARD")
  expect tab.texts(css(".outline text")) == ["W", "A", "R", "D"] and tab.count(css(".cross")) == 0
  expect tab.texts(css(".would-follow span")) == ["DREDGE", "DRIFTING", "DRIVER"]
  tab.hover("YACHT")
  expect tab.count(css(".outline")) == 0 and track(tab) == "WINTER"
}

test "when the mouse leaves the words, the outline goes back to the one that has the focus" {
  tab = open_muted()
  tab.press("right")
  expect outline(tab) == "CIPE"
  tab.hover("REWARD")
  expect outline(tab) == "WARD"
  tab.hover("Hint")
  expect outline(tab) == "CIPE"
  tab.press("enter")
  expect track(tab) == "WINTERCIPE"
}

type Gesture = left | right | enter | backspace | pass_over | click

test "whatever the mouse and keys have done, the word that Enter would try is the one outlined" {
  set_time_limit(120s)
  tab = open_muted()
  var rng = random.new(each(0..3))
  for _ in 0..60 {
    words = tab.texts(css(".word.next span"))
    gesture = if words.is_empty() { Gesture.backspace } else { Gesture.all[rng.below(6)] }
    match gesture {
      :pass_over => tab.hover(words[rng.below(words.size)])
      :click => tab.click(words[rng.below(words.size)])
      else => tab.press(gesture.name)
    }

    tab.hover(css("h1"))
    if tab.texts(css(".word.next:focus span")) is [chosen] {
      // An outline stops short at rock.
      expect outline(tab) != "" and chosen[2..].starts_with(outline(tab))
    } else {
      expect outline(tab) == ""
    }
  }
}

test "even an outline stops short of rock" {
  tab = open_tab("/")
  lay(tab, "RESERVOIR")
  tab.hover(css("h1"))
  expect tab.texts(css(".outline text")) == ["S", "E", "R", "V"]
  expect tab.attribute(css(".cross"), "transform") == "translate(156 160)"
  expect tab.count(css(`.rock[transform="translate(156 160)"]`)) == 1
}
