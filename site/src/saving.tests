import random
import test_tabs { css, open_tab, wait }
import ./playing { lay, open_from_map, open_muted, ride, stamps, track }
import ./sample_saves { open_with_save }

with test_tabs

test "the track is still there after a reload, without what was taken up" {
  tab = open_tab("/")
  lay(tab, "REWARD DRIVER RELAY")
  tab.click("Take up")
  tab.reload()
  expect track(tab) == "WINTERWARDIVER"
}

test "stamps add up over rides, even in two tabs at once" {
  (first, second) = (open_tab("/"), open_tab("/"))
  lay(first, "REWARD DRIFTING GNOCCHI")
  expect stamps(first) == ""
  ride(first)
  expect first.count(css(".more")) == 1
  second.click("Start over")
  lay(second, "REWARD DRIVER RELAY YAWNING")
  ride(second)
  expect second.count(css(".more")) == 0
  first.reload()
  expect stamps(first) == "Arrived, Express, All aboard"
}

test "Backspace with nothing to take up leaves another tab's track alone" {
  tab = open_muted()
  tab.store(:local, "logbook", `{"entries":[[1,{"words":["REWARD","DRIVER"]}]]}`, is_heard: false)
  tab.press("backspace")
  tab.reload()
  expect track(tab) == "WINTERWARDIVER"
}

test "a click in a tab that was left open doesn't erase the track that another has laid since" {
  (left_open, newer) = (open_muted(), open_tab("/"))
  lay(newer, "REWARD DRIVER RELAY")
  lay(left_open, "REWARD")
  newer.reload()
  expect track(newer) == "WINTERWARDIVERLAY"
}

type Turn = lay_next | backspace | start_over | ride | reopen | reload

test "whichever of two tabs makes a move, both show the track that all the moves have made" {
  set_time_limit(120s)
  way_down = ["REWARD", "DRIVER", "RELAY", "YAWNING"]
  tabs = [open_muted(), open_tab("/")]
  var rng = random.new(each(0..3)), laid = 0
  for _ in 0..40 {
    tab = tabs[rng.below(2)]

    // Most moves lay a word, so that the track often reaches the valley.
    match Turn.all.get(rng.below(2 * Turn.all.size)) else :lay_next {
      :lay_next => if laid < way_down.size {
        tab.click(way_down[laid])
        laid += 1
      }
      :backspace => {
        tab.press("backspace")
        laid = max(laid - 1, 0)
      }
      :start_over => if laid > 0 {
        tab.click("Start over")
        laid = 0
      }
      :ride => if tab.is_visible("Send the train") { ride(tab) }
      :reopen => open_from_map(tab, "Winter Halt")
      :reload => tab.reload()
    }

    letters = "WINTER" + way_down[..laid].map(word => word[2..]).join("")
    for shown in tabs { expect track(shown) == letters }
  }
}

test "a tab that was asleep has the newest track when it's shown again" {
  tab = open_muted()
  tab.hide()
  tab.store(:local, "logbook", `{"entries":[[1,{"words":["REWARD"]}]]}`, is_heard: false)
  tab.show()
  expect track(tab) == "WINTERWARD"
}

test "a move isn't undone by a save on another line that the tab hadn't yet heard of" {
  (button, letters) =
    each(("RELAY", "WINTERWARDIVERLAY"), ("Take up", "WINTERWARD"), ("Start over", "WINTER"))
  tab = open_muted()
  lay(tab, "REWARD DRIVER")
  save = `{"entries":[[1,{"words":["REWARD","DRIVER"]}],[2,{"stamps":["arrived"]}]]}`
  tab.store(:local, "logbook", save, is_heard: false)
  tab.click(button)
  expect track(tab) == letters
  tab.reload()
  expect track(tab) == letters and stamps(open_tab("/?line=2")) == "Arrived"
}

test "a ride gets its stamps, though another tab has just taken up its track" {
  tab = open_muted()
  lay(tab, "REWARD DRIFTING GNOCCHI")
  tab.store(:local, "logbook", `{"entries":[[1,{"words":["REWARD"]}]]}`, is_heard: false)
  ride(tab)
  tab.reload()
  expect stamps(tab) == "Arrived, Express" and track(tab) == "WINTERWARD"
}

test "a ride goes on when another tab saves, unless that changes its track" {
  (first, second) = (open_muted(), open_tab("/"))
  lay(first, "REWARD DRIFTING GNOCCHI")
  first.click("Send the train")
  ride(second)
  expect first.is_visible("Skip to the valley")
  second.click("Take up")
  expect not first.is_visible("Skip to the valley") and track(first) == "WINTERWARDIFTING"
}

test "clearing the browser's storage leaves the track on the screen" {
  tab = open_muted()
  lay(tab, "REWARD")
  tab.store(:local, "logbook", none)
  expect track(tab) == "WINTERWARD"
}

test "two trains that run at once on different lines both get their stamps" {
  (first, second) = (open_muted("/?line=1"), open_tab("/?line=6"))
  lay(first, "REWARD DRIFTING GNOCCHI")
  lay(second, "REGIONAL LANYARD DRAGONS SNOWBOARD DRAMATIC CITIZENS")
  for tab in [first, second] {
    tab.set_frame_rate(10)
    tab.click("Send the train")
  }

  wait(20s)
  for tab in [first, second] { tab.reload() }
  expect stamps(first) == "Arrived, Express" and stamps(second) == "Arrived, All aboard"
}

test "an edited save is laid only as far as the rules allow" {
  tab = open_tab("/")
  tab.store(:local, "logbook", `{"entries":[[1,{"words":["REWARD","YACHT","DRIVER"]}]]}`)
  tab.reload()
  expect track(tab) == "WINTERWARD"
  tab.store(:local, "logbook", `{"last_line":0}`)
  tab.reload()
  expect track(tab) == "WINTER"
}

test "the game can be played when nothing can be saved" {
  tab = open_tab("/")
  tab.set_storage_full(true)
  lay(tab, "REWARD DRIFTING GNOCCHI")
  ride(tab)
  expect stamps(tab) == "Arrived, Express"
}

test "stamps that couldn't be saved outlast their ticket, and are saved once there's room" {
  tab = open_muted()
  tab.set_storage_full(true)
  lay(tab, "REWARD DRIFTING GNOCCHI")
  ride(tab)
  tab.click("Start over")
  expect stamps(tab) == "Arrived, Express"
  tab.set_storage_full(false)
  lay(tab, "REWARD")
  tab.reload()
  expect stamps(tab) == "Arrived, Express"
}

test "track that couldn't be saved is still there when its tab is shown again" {
  tab = open_muted()
  lay(tab, "REWARD")
  tab.set_storage_full(true)
  lay(tab, "DRIVER")
  tab.hide()
  tab.show()
  expect track(tab) == "WINTERWARDIVER"
}

test "a ride that's cut short earns nothing" {
  tab = open_muted()
  lay(tab, "REWARD DRIFTING GNOCCHI")
  tab.click("Send the train")
  wait(2s)
  way = each("Take up", "Start over", "reload")
  if way == "reload" { tab.reload() } else { tab.click(way) }
  wait(10s)
  tab.reload()
  expect tab.count(css(".stamp")) == 3 and stamps(tab) == ""
}

test "a save from the first version keeps its stamps through a ride that earns fewer" {
  winter = `[1,{"words":["REWARD"],"stamps":["arrived","express","all_aboard"]}]`
  goat = `[2,{"words":[],"stamps":["arrived"]}]`
  tab = open_with_save(`{"last_line":1,"entries":[` + "{winter},{goat}" + `]}`)
  lay(tab, "DRIFTING GNOCCHI")
  ride(tab)
  expect stamps(tab) == "Arrived, Express"
  tab.click("Start over")
  expect stamps(tab) == "Arrived, Express, All aboard"
  expect stamps(open_tab("/?line=2")) == "Arrived"
}

test "sound that's turned off stays off" {
  tab = open_tab("/")
  expect tab.attribute("Sound", "aria-pressed") == "true"
  tab.click("Sound")
  tab.reload()
  expect tab.attribute("Sound", "aria-pressed") == "false"
}

test "stamps that couldn't be saved are saved at the next move, though another tab has saved since" {
  first = open_muted("/?line=1")
  first.set_storage_full(true)
  lay(first, "REWARD DRIFTING GNOCCHI")
  ride(first)
  first.set_storage_full(false)
  second = open_tab("/?line=7")
  lay(second, "DRUM")
  first.click("Start over")
  lay(first, "REWARD")
  for tab in [first, second] { tab.reload() }
  expect stamps(first) == "Arrived, Express" and track(first) == "WINTERWARD"
  expect track(second) == "DANGLEDRUM"
}

test "a save that follows a failed one keeps another tab's, even if this tab never heard of it" {
  tab = open_muted()
  theirs = `{"entries":[[7,{"words":["DRUM"],"stamps":["arrived"]}]]}`
  is_before_failure = each(true, false)
  if is_before_failure { tab.store(:local, "logbook", theirs, is_heard: false) }
  tab.set_storage_full(true)
  lay(tab, "REWARD")
  tab.set_storage_full(false)
  if not is_before_failure { tab.store(:local, "logbook", theirs, is_heard: false) }
  expect tab.is_visible("Dismiss")
  lay(tab, "DRIVER")
  expect not tab.is_visible("Dismiss")
  tab.reload()
  other = open_tab("/?line=7")
  expect track(tab) == "WINTERWARDIVER" and track(other) == "DANGLEDRUM"
  expect stamps(other) == "Arrived"
}
