import random
import test_tabs { BrowserTab, css, open_tab, wait }
import ./playing { lay, message, open_muted, outline, ride, stamps, track }

with test_tabs

test "the first screen has WINTER laid from the summit to its ledge" {
  tab = open_tab("/")
  expect tab.texts(css(".plate")) == ["W", "I", "N", "T", "E", "R"]
  expect tab.texts(css(".plate.shared")) == ["E", "R"]
  expect tab.attribute(css(".plate", text: "W"), "transform") == "translate(208 0)"
  expect tab.attribute(css(".plate", text: "R"), "transform") == "translate(468 60)"
  expect tab.count(css(`.ledge[transform="translate(382 76)"]`)) == 1
  expect tab.count(css(".ledge")) == 6 and tab.count(css(".rock")) == 5
}

test "a word goes on from the reversed letters, and the next ones light up" {
  tab = open_tab("/")
  expect tab.texts(css(".next-letters b")) == ["R", "E"]
  expect tab.texts(css(".word.next span")) == ["RECIPE", "RELAY", "RESERVOIR", "REWARD"]
  expect tab.texts(css(".word.next small")) == ["6", "5", "9", "6"]
  lay(tab, "REWARD")
  expect track(tab) == "WINTERWARD"
  expect tab.attribute(css(".plate", text: "D"), "transform") == "translate(208 120)"
  expect tab.texts(css(".next-letters b")) == ["D", "R"]
  expect tab.texts(css(".word.next span")) == ["DREDGE", "DRIFTING", "DRIVER"]
  lay(tab, "DRIVER")
  expect tab.texts(css(".word.next span")) == ["RECIPE", "RELAY", "RESERVOIR"]
  expect tab.texts(css(".word.used span")) == ["DRIVER", "REWARD"]
}

test "a word that can't be laid says why, and leaves the track alone" {
  (before, word, why) = each(
    ("", "YACHT", "YACHT doesn't begin RE, which is the end of WINTER read backward."),
    ("", "RELAY", "RELAY would stop in midair. Every car needs a ledge under it."),
    ("", "RESERVOIR", "RESERVOIR would run into rock."),
    ("REWARD", "REWARD", "REWARD is in the track already. Each word can be laid once."),
  )
  tab = open_tab("/")
  lay(tab, before)
  laid = track(tab)
  lay(tab, word)
  expect message(tab) == why and track(tab) == laid
}

test "a dead end is announced, until the track is taken up" {
  tab = open_tab("/")
  lay(tab, "RECIPE")
  expect message(tab).starts_with("Dead end! No unused word begins EP.")
  tab.click("Take up")
  lay(tab, "REWARD DREDGE")
  expect message(tab).starts_with("Dead end! No unused word that begins EG can reach a ledge.")
  tab.click("Take up")
  expect message(tab).starts_with("Pick a word that begins DR")
}

test "a refusal at a dead end says that it's one" {
  tab = open_muted()
  lay(tab, "YACHT")
  expect message(tab) == "YACHT doesn't begin RE, which is the end of WINTER read backward."
  lay(tab, "RECIPE YACHT")
  expect message(tab)
    == "YACHT doesn't begin EP, which is the end of RECIPE read backward. This is a dead end, so take up some track."
}

test "starting over leaves just the opening word" {
  tab = open_tab("/")
  lay(tab, "REWARD DRIVER")
  tab.click("Start over")
  expect track(tab) == "WINTER" and tab.is_disabled("Take up") and tab.is_disabled("Start over")
}

test "pegs show which lengths reach a ledge, as far as the rock" {
  tab = open_tab("/")
  expect tab.texts(css(".peg")) == ["6"]
  expect tab.attribute(css(".peg"), "transform") == "translate(260 120)"
  lay(tab, "REWARD")
  expect tab.texts(css(".peg")) == ["6", "8"]
  lay(tab, "DRIFTING GNOCCHI")
  expect tab.count(css(".peg")) == 0
}

test "pointing at a word outlines it, and marks the words whose letters would follow it" {
  tab = open_tab("/")
  tab.hover("REWARD")
  expect tab.texts(css(".outline text")) == ["W", "A", "R", "D"] and tab.count(css(".cross")) == 0
  expect tab.texts(css(".would-follow span")) == ["DREDGE", "DRIFTING", "DRIVER"]
  tab.hover("YACHT")
  expect tab.count(css(".outline")) == 0 and track(tab) == "WINTER"
}

test "when the mouse leaves the words, the outline goes back to the one that has the focus" {
  tab = open_muted()
  tab.press("right")
  expect outline(tab) == "CIPE"
  tab.hover("REWARD")
  expect outline(tab) == "WARD"
  tab.hover("Hint")
  expect outline(tab) == "CIPE"
  tab.press("enter")
  expect track(tab) == "WINTERCIPE"
}

type Gesture = left | right | enter | backspace | pass_over | click

test "whatever the mouse and keys have done, the word that Enter would try is the one outlined" {
  set_time_limit(120s)
  tab = open_muted()
  var rng = random.new(each(0..3))
  for _ in 0..60 {
    words = tab.texts(css(".word.next span"))
    gesture = if words.is_empty() { Gesture.backspace } else { Gesture.all[rng.below(6)] }
    match gesture {
      :pass_over => tab.hover(words[rng.below(words.size)])
      :click => tab.click(words[rng.below(words.size)])
      else => tab.press(gesture.name)
    }

    tab.hover(css("h1"))
    if tab.texts(css(".word.next:focus span")) is [chosen] {
      // An outline stops short at rock.
      expect outline(tab) != "" and chosen[2..].starts_with(outline(tab))
    } else {
      expect outline(tab) == ""
    }
  }
}

test "even an outline stops short of rock" {
  tab = open_tab("/")
  lay(tab, "RESERVOIR")
  tab.hover(css("h1"))
  expect tab.texts(css(".outline text")) == ["S", "E", "R", "V"]
  expect tab.attribute(css(".cross"), "transform") == "translate(156 160)"
  expect tab.count(css(`.rock[transform="translate(156 160)"]`)) == 1
}

fn engine_place(tab: BrowserTab) -> Text? { tab.attribute(css(".engine"), "transform") }

test "the train waits at the summit, reverses on each ledge, and ends in the valley" {
  tab = open_muted()
  lay(tab, "REWARD DRIFTING")
  expect not tab.is_visible("Send the train")
  lay(tab, "GNOCCHI")
  expect tab.count(css(".car")) == 2 and engine_place(tab) == "translate(260 -20)"
  tab.click("Send the train")
  wait(1750ms)
  expect engine_place(tab) == "translate(468 40)" and tab.texts(css(".current")) == ["WINTER"]
  wait(2s)
  expect engine_place(tab) == "translate(260 100)" and tab.texts(css(".current")) == ["REWARD"]
  wait(6s)
  expect engine_place(tab) == "translate(312 280)"
  expect tab.is_visible("Safely down!")
}

test "taking up track under a moving train sends it back to the summit" {
  tab = open_muted()
  lay(tab, "REWARD DRIFTING GNOCCHI")
  tab.click("Send the train")
  wait(7s)
  tab.click("Take up")
  wait(5s)
  expect engine_place(tab) == "translate(260 -20)"
  expect message(tab).starts_with("Pick a word that begins GN")
}

test "riding again starts from the summit" {
  tab = open_muted()
  lay(tab, "REWARD DRIFTING GNOCCHI")
  tab.click("Send the train")
  wait(9s)
  tab.click("Ride again")
  wait(1750ms)
  expect engine_place(tab) == "translate(468 40)"
}

test "the camera follows the train, unless the player asks for less motion" {
  is_reduced = each(true, false)
  tab = open_tab("/")
  tab.set_reduced_motion(is_reduced)
  lay(tab, "REWARD DRIFTING GNOCCHI")
  tab.click("Send the train")
  wait(2s)
  camera = tab.attribute(css(".camera"), "transform") else ""
  expect camera.ends_with(if is_reduced { "scale(1)" } else { "scale(1.3)" })
}

test "the ticket counts the words and passengers, and has the stamps that they earn" {
  (words, figures, earned) = each(
    ("REWARD DRIFTING GNOCCHI", "3 words laid · 0 of 2 passengers", "Arrived, Express"),
    ("REWARD DRIVER RESERVOIR", "3 words laid · 1 of 2 passengers", "Arrived, Express"),
    ("REWARD DRIVER RELAY YAWNING", "4 words laid · 2 of 2 passengers", "Arrived, All aboard"),
  )
  tab = open_tab("/")
  expect tab.texts(css(".stamp small"))
    == ["Reach the valley", "Lay just 3 words", "Stop for 2 people"]
  lay(tab, words)
  ride(tab)
  expect tab.texts(css(".ticket p")) == [figures] and stamps(tab) == earned
}

test "a passenger boards when the train stops, and one that it runs past is left" {
  tab = open_muted()
  lay(tab, "REWARD DRIVER RESERVOIR")
  tab.click("Send the train")
  wait(5s)
  expect tab.count(css(".waiting")) == 2
  wait(1s)
  expect tab.count(css(".waiting")) == 1 and tab.count(css(".delivered")) == 0
  wait(4s)
  expect tab.attribute(css(".waiting"), "transform") == "translate(233 236)"
  expect tab.count(css(".delivered")) == 1
}

test "a double click sends the train, and doesn't skip the ride" {
  tab = open_tab("/")
  lay(tab, "REWARD DRIVER RESERVOIR")
  tab.double_click("Send the train")
  expect message(tab) == "The train is on its way down."
}

test "a hint names the next word, or how far to go back, for the stamp that's missing" {
  tab = open_tab("/")
  tab.click("Hint")
  expect message(tab) == "To reach the valley, lay REWARD next."
  expect tab.texts(css(".hinted span")) == ["REWARD"]
  lay(tab, "REWARD DRIFTING GNOCCHI")
  ride(tab)
  tab.click("Take up")
  tab.click("Hint")
  expect message(tab) == "For the All aboard stamp, take up 1 word and lay DRIVER instead."
}

test "a whole line can be played from the keyboard" {
  tab = open_tab("/")
  for key in "right enter backspace".words() { tab.press(key) }
  expect track(tab) == "WINTER"
  for key in "left enter right right enter h".words() { tab.press(key) }
  expect message(tab) == "To reach the valley, lay GNOCCHI next."
  for key in "right enter".words() { tab.press(key) }
  expect track(tab) == "WINTERWARDIFTINGOCCHI" and tab.is_focused("Send the train")
}

test "keys don't reach the game while the help is open" {
  tab = open_tab("/")
  lay(tab, "RECIPE")
  tab.click("Help")
  expect tab.is_visible("Back out.")
  tab.press("backspace")
  tab.press("escape")
  expect track(tab) == "WINTERCIPE"
}

// Tries every word from every place that the track can reach.
fn check_warnings(tab: BrowserTab) {
  if tab.is_visible("Send the train") {
    expect tab.count(css(".dead-end")) == 0
    return
  }

  (before, warns) = (track(tab), message(tab).starts_with("Dead end!"))
  expect warns == (tab.count(css(".dead-end")) == 1)
  var ways_out = 0
  for word in tab.texts(css(".word span")) {
    tab.click(word)
    if track(tab) == before { continue }
    ways_out += 1
    check_warnings(tab)
    tab.click("Take up")
  }

  expect warns == (ways_out == 0)
}

test "the page warns of a dead end just where no word's button lays any track" {
  set_time_limit(120s)
  check_warnings(open_muted())
}

test "the page stands up to clicking at random" {
  set_time_limit(120s)
  open_muted().run_random_steps(80)
}

test "the girder and the rail run through the letters, and a ledge is as wide as its columns" {
  tab = open_muted()
  lay(tab, "REWARD")
  course = "M468 60 L416 60 L364 80 L312 100 L260 120 L208 120"
  expect tab.count(css(".girder")) == 2 and tab.count(css(".girder[d='{course}']")) == 1
  expect tab.count(css(".rail[d='M468 60 h20 {course} h-26']")) == 1
  expect tab.attribute(css(`.ledge[transform="translate(174 136)"] .top`), "width") == "120"
  expect tab.texts(css(".last-word")) == ["REWARD"] and tab.texts(css(".last-word u")) == ["RD"]
  expect tab.texts(css(".word.next u")) == ["GE", "NG", "ER"]
}
