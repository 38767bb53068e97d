// Laying track on line 1, by the buttons and the keys.
import test_tabs { BrowserTab, css, open_tab, wait }
import ./playing { lay, message, open_muted, stamps, track }

with test_tabs

test "the first screen has WINTER laid from the summit to its ledge" {
  tab = open_tab("/")
  expect tab.texts(css(".plate")) == ["W", "I", "N", "T", "E", "R"]
  expect tab.texts(css(".plate.shared")) == ["E", "R"]
  expect tab.attribute(css(".plate", text: "W"), "transform") == "translate(208 0)"
  expect tab.attribute(css(".plate", text: "R"), "transform") == "translate(468 60)"
  expect tab.count(css(`.ledge[transform="translate(382 76)"]`)) == 1
  expect tab.count(css(".ledge")) == 6 and tab.count(css(".rock")) == 5
}

test "the first game in README.md runs as shown" {
  set_time_limit(120s)
  tab = open_muted()
  expect tab.is_visible("Winter Halt") and track(tab) == "WINTER"
  expect tab.count(css(".word.next")) == 4 and tab.texts(css(".peg")) == ["6"]
  lay(tab, "RELAY")
  expect message(tab).starts_with("RELAY would stop in midair.")
  lay(tab, "RECIPE")
  expect message(tab).starts_with("Dead end! No unused word begins EP.")
  tab.click("Take up")
  expect tab.texts(css(".word:has(.sign) span")) == ["RECIPE"]
  lay(tab, "REWARD")
  tab.click("Hint")
  expect message(tab) == "To reach the valley, lay DRIFTING next."

  lay(tab, "DRIFTING GNOCCHI")
  tab.set_frame_rate(10)
  tab.click("Send the train")
  wait(10s)
  expect tab.texts(css(".ticket p")) == ["3 words laid · 0 of 2 passengers"]
  expect stamps(tab) == "Arrived, Express"

  tab.click("Start over")
  lay(tab, "REWARD DRIVER RELAY YAWNING")
  tab.click("Send the train")
  wait(12s)
  expect tab.count(css(".delivered")) == 2 and stamps(tab) == "Arrived, All aboard"
}

test "a word goes on from the reversed letters, and the next ones light up" {
  tab = open_tab("/")
  expect tab.texts(css(".next-letters b")) == ["R", "E"]
  expect tab.texts(css(".word.next span")) == ["RECIPE", "RELAY", "RESERVOIR", "REWARD"]
  expect tab.texts(css(".word.next small")) == ["6", "5", "9", "6"]
  lay(tab, "REWARD")
  expect track(tab) == "WINTERWARD"
  expect tab.attribute(css(".plate", text: "D"), "transform") == "translate(208 120)"
  expect tab.texts(css(".next-letters b")) == ["D", "R"]
  expect tab.texts(css(".word.next span")) == ["DREDGE", "DRIFTING", "DRIVER"]
  lay(tab, "DRIVER")
  expect tab.texts(css(".word.next span")) == ["RECIPE", "RELAY", "RESERVOIR"]
  expect tab.texts(css(".word.used span")) == ["DRIVER", "REWARD"]
}

test "a word that can't be laid says why, and leaves the track alone" {
  (before, word, why) = each(
    ("", "YACHT", "YACHT doesn't begin RE, which is the end of WINTER read backward."),
    ("", "RELAY", "RELAY would stop in midair. Every car needs a ledge under it."),
    ("", "RESERVOIR", "RESERVOIR would run into rock."),
    ("REWARD", "REWARD", "REWARD is in the track already. Each word can be laid once."),
  )
  tab = open_tab("/")
  lay(tab, before)
  laid = track(tab)
  lay(tab, word)
  expect message(tab) == why and track(tab) == laid
}

test "a dead end is announced, until the track is taken up" {
  tab = open_tab("/")
  lay(tab, "RECIPE")
  expect message(tab).starts_with("Dead end! No unused word begins EP.")
  tab.click("Take up")
  lay(tab, "REWARD DREDGE")
  expect message(tab).starts_with("Dead end! No unused word that begins EG can reach a ledge.")
  tab.click("Take up")
  expect message(tab).starts_with("Pick a word that begins DR")
}

test "a refusal at a dead end says that it's one" {
  tab = open_muted()
  lay(tab, "YACHT")
  expect message(tab) == "YACHT doesn't begin RE, which is the end of WINTER read backward."
  lay(tab, "RECIPE YACHT")
  expect message(tab)
    == "YACHT doesn't begin EP, which is the end of RECIPE read backward. This is a dead end, so take up some track."
}

test "starting over leaves just the opening word" {
  tab = open_tab("/")
  lay(tab, "REWARD DRIVER")
  tab.click("Start over")
  expect track(tab) == "WINTER" and tab.is_disabled("Take up") and tab.is_disabled("Start over")
}

test "pegs show which lengths reach a ledge, as far as the rock" {
  tab = open_tab("/")
  expect tab.texts(css(".peg")) == ["6"]
  expect tab.attribute(css(".peg"), "transform") == "translate(260 120)"
  lay(tab, "REWARD")
  expect tab.texts(css(".peg")) == ["6", "8"]
  lay(tab, "DRIFTING GNOCCHI")
  expect tab.count(css(".peg")) == 0
}

test "ledges that the track has left behind fade, and whoever it stops for cheers on a plank" {
  tab = open_muted()
  lay(tab, "REWARD")
  expect tab.count(css(".missed")) == 0
  lay(tab, "DRIFTING")
  expect tab.count(css(".missed")) == 3
  tab.click("Take up")
  expect tab.count(css(".missed")) == 0 and tab.count(css(".platform, .cheering")) == 0
  lay(tab, "DRIVER")
  expect tab.count(css(".missed")) == 1 and tab.count(css(".platform")) == 1
  expect tab.count(css(".waiting")) == 2 and tab.count(css(".waiting.cheering")) == 1
}

test "a whole line can be played from the keyboard" {
  tab = open_tab("/")
  for key in "right enter backspace".words() { tab.press(key) }
  expect track(tab) == "WINTER"
  for key in "left enter right right enter h".words() { tab.press(key) }
  expect message(tab) == "To reach the valley, lay GNOCCHI next."
  for key in "right enter".words() { tab.press(key) }
  expect track(tab) == "WINTERWARDIFTINGOCCHI" and tab.is_focused("Send the train")
}

test "keys don't reach the game while the help is open" {
  tab = open_tab("/")
  lay(tab, "RECIPE")
  tab.click("Help")
  expect tab.is_visible("Back out.")
  tab.press("backspace")
  tab.press("escape")
  expect track(tab) == "WINTERCIPE"
}

// Tries every word from every place that the track can reach.
fn check_warnings(tab: BrowserTab) {
  if tab.is_visible("Send the train") {
    expect tab.count(css(".dead-end")) == 0
    return
  }

  (before, warns) = (track(tab), message(tab).starts_with("Dead end!"))
  expect warns == (tab.count(css(".dead-end")) == 1)
  var ways_out = 0
  for word in tab.texts(css(".word span")) {
    tab.click(word)
    if track(tab) == before { continue }
    ways_out += 1
    check_warnings(tab)
    tab.click("Take up")
  }

  expect warns == (ways_out == 0)
}

test "the page warns of a dead end just where no word's button lays any track" {
  set_time_limit(120s)
  check_warnings(open_muted())
}

test "the page stands up to clicking at random" {
  set_time_limit(120s)
  open_muted().run_random_steps(80)
}

test "the girder and the rail run through the letters, and a ledge is as wide as its columns" {
  tab = open_muted()
  lay(tab, "REWARD")
  course = "M468 60 L416 60 L364 80 L312 100 L260 120 L208 120"
  expect tab.count(css(".girder")) == 2 and tab.count(css(".girder[d='{course}']")) == 1
  expect tab.count(css(".rail[d='M468 60 h20 {course} h-26']")) == 1
  expect tab.attribute(css(`.ledge[transform="translate(174 136)"] .top`), "width") == "120"
  expect tab.texts(css(".last-word")) == ["REWARD"] and tab.texts(css(".last-word u")) == ["RD"]
  expect tab.texts(css(".word.next u")) == ["GE", "NG", "ER"]
}
