// Tabs share one save. Each shows what the others have done, and erases none of it.
import random
import test_tabs { css, open_tab, wait }
import ./network
import ./plain_rules
import ./playing { heading, lay, lever, open_from_map, open_muted, ride, stamps, track }

with test_tabs

test "stamps add up over rides, even in two tabs at once" {
  (first, second) = (open_tab("/"), open_tab("/"))
  lay(first, "REWARD DRIFTING GNOCCHI")
  expect stamps(first) == ""
  ride(first)
  expect first.count(css(".more")) == 1
  second.click("Start over")
  lay(second, "REWARD DRIVER RELAY YAWNING")
  ride(second)
  expect second.count(css(".more")) == 0
  first.reload()
  expect stamps(first) == "Arrived, Express, All aboard"
}

test "a shunt outlasts a reload, shows in a second tab, and is taken up with its word" {
  first = open_muted("/?line=1000")
  lay(first, "+REPORTER RETIRED")
  first.reload()
  second = open_tab("/")
  for tab in [first, second] {
    expect track(tab) == "SHUNTERPORTERIRED" and heading(tab) == "Line 1000 · 3 cars"
    expect lever(tab) == "no lever"
  }

  for _ in 0..2 { first.click("Take up") }
  for tab in [first, second] {
    expect track(tab) == "SHUNTER" and heading(tab) == "Line 1000 · 2 cars"
    expect lever(tab) == "Couple the car: off"
  }
}

test "Backspace with nothing to take up leaves another tab's track alone" {
  tab = open_muted()
  tab.store(:local, "logbook", `{"entries":[[1,{"words":["REWARD","DRIVER"]}]]}`, is_heard: false)
  tab.press("backspace")
  tab.reload()
  expect track(tab) == "WINTERWARDIVER"
}

test "a click in a tab that was left open doesn't erase the track that another has laid since" {
  (left_open, newer) = (open_muted(), open_tab("/"))
  lay(newer, "REWARD DRIVER RELAY")
  lay(left_open, "REWARD")
  newer.reload()
  expect track(newer) == "WINTERWARDIVERLAY"
}

test "a tab that was asleep has the newest track when it's shown again" {
  tab = open_muted()
  tab.hide()
  tab.store(:local, "logbook", `{"entries":[[1,{"words":["REWARD"]}]]}`, is_heard: false)
  tab.show()
  expect track(tab) == "WINTERWARD"
}

test "a move isn't undone by a save on another line that the tab hadn't yet heard of" {
  (button, letters) =
    each(("RELAY", "WINTERWARDIVERLAY"), ("Take up", "WINTERWARD"), ("Start over", "WINTER"))
  tab = open_muted()
  lay(tab, "REWARD DRIVER")
  save = `{"entries":[[1,{"words":["REWARD","DRIVER"]}],[2,{"stamps":["arrived"]}]]}`
  tab.store(:local, "logbook", save, is_heard: false)
  tab.click(button)
  expect track(tab) == letters
  tab.reload()
  expect track(tab) == letters and stamps(open_tab("/?line=2")) == "Arrived"
}

test "a ride gets its stamps, though another tab has just taken up its track" {
  tab = open_muted()
  lay(tab, "REWARD DRIFTING GNOCCHI")
  tab.store(:local, "logbook", `{"entries":[[1,{"words":["REWARD"]}]]}`, is_heard: false)
  ride(tab)
  tab.reload()
  expect stamps(tab) == "Arrived, Express" and track(tab) == "WINTERWARD"
}

test "a ride goes on when another tab saves, unless that changes its track" {
  (first, second) = (open_muted(), open_tab("/"))
  lay(first, "REWARD DRIFTING GNOCCHI")
  first.click("Send the train")
  ride(second)
  expect first.is_visible("Skip to the valley")
  second.click("Take up")
  expect not first.is_visible("Skip to the valley") and track(first) == "WINTERWARDIFTING"
}

test "two trains that run at once on different lines both get their stamps" {
  (first, second) = (open_muted("/?line=1"), open_tab("/?line=6"))
  lay(first, "REWARD DRIFTING GNOCCHI")
  lay(second, "REGIONAL LANYARD DRAGONS SNOWBOARD DRAMATIC CITIZENS")
  for tab in [first, second] {
    tab.set_frame_rate(10)
    tab.click("Send the train")
  }

  wait(20s)
  for tab in [first, second] { tab.reload() }
  expect stamps(first) == "Arrived, Express" and stamps(second) == "Arrived, All aboard"
}

type Turn = lay_next | backspace | start_over | ride | reopen | reload

test "whichever of two tabs makes a move, both show the track that all the moves have made" {
  set_time_limit(120s)
  way_down = ["REWARD", "DRIVER", "RELAY", "YAWNING"]
  tabs = [open_muted(), open_tab("/")]
  var rng = random.new(each(0..3)), laid = 0
  for _ in 0..40 {
    tab = tabs[rng.below(2)]

    // Most moves lay a word, so that the track often reaches the valley.
    match Turn.all.get(rng.below(2 * Turn.all.size)) else :lay_next {
      :lay_next => if laid < way_down.size {
        tab.click(way_down[laid])
        laid += 1
      }
      :backspace => {
        tab.press("backspace")
        laid = max(laid - 1, 0)
      }
      :start_over => if laid > 0 {
        tab.click("Start over")
        laid = 0
      }
      :ride => if tab.is_visible("Send the train") { ride(tab) }
      :reopen => open_from_map(tab, "Winter Halt")
      :reload => tab.reload()
    }

    letters = "WINTER" + way_down[..laid].map(word => word[2..]).join("")
    for shown in tabs { expect track(shown) == letters }
  }
}

test "whichever of two tabs lays a word, both have its shunt, and a lever stays on in just its own" {
  set_time_limit(120s)
  (number, seed) = (each(1000, 1001), each(0..3))
  puzzle = network.find(number).puzzle
  places = plain_rules.places(puzzle)
  tabs = [open_muted("/?line={number}"), open_tab("/?line={number}")]
  var rng = random.new(seed), path: List<Text> = [], is_on = [false, false]
  for _ in 0..40 {
    mover = rng.below(2)
    here = places.first_where(place => place.moves() == path.join(" ")) else panic("it was reached")
    gain = if is_on[mover] { here.gains(puzzle)[1] } else { 0 }
    if rng.below(5) < 2 {
      tabs[mover].press("s")
      if here.gains(puzzle).size == 2 { is_on[mover] = not is_on[mover] }
    } else if rng.choice(here.ways_out(puzzle, gain: gain)) is some(word) {
      tabs[mover].click(word)
      path.push(["-", "", "+"][gain + 1] + word)
      is_on = [false, false]
    } else {
      tabs[mover].press("backspace")
      if path.pop() is not none { is_on = [false, false] }
    }

    now = places.first_where(place => place.moves() == path.join(" ")) else panic("it's a way out")
    letters = List.filled_by(now.words.size, i => Text(now.words[i][now.trains[i]..]))
    for i, tab in tabs {
      expect track(tab) == puzzle.opening + letters.join("")
      expect heading(tab) == "Line {number} · {now.cars().with_noun("car", "cars")}"
      expect lever(tab).ends_with(": on") == is_on[i]
    }
  }
}
