import random
import test_tabs { open_tab }
import ./network
import ./plain_rules
import ./playing { heading, lay, lever, open_muted, stamps, track }
import ./sample_saves { entry, open_with_save, save_of }

with test_tabs

test "a shunt outlasts a reload, shows in a second tab, and is taken up with its word" {
  first = open_muted("/?line=1000")
  lay(first, "+REPORTER RETIRED")
  first.reload()
  second = open_tab("/")
  for tab in [first, second] {
    expect track(tab) == "SHUNTERPORTERIRED" and heading(tab) == "Line 1000 · 3 cars"
    expect lever(tab) == "no lever"
  }

  for _ in 0..2 { first.click("Take up") }
  for tab in [first, second] {
    expect track(tab) == "SHUNTER" and heading(tab) == "Line 1000 · 2 cars"
    expect lever(tab) == "Couple the car: off"
  }
}

test "a saved shunt that the rules refuse ends the track there" {
  (words, letters, cars) = each(
    ("+REPORTER +RETIRED DERAILED", "SHUNTERPORTER", 3),
    ("+REPORTER RETIRED -DERAILED", "SHUNTERPORTERIRED", 3),
    ("REVELER REPEATED +DEEPEN", "SHUNTERVELERPEATED", 2),
    ("-REPORTER", "SHUNTER", 2),
    ("++REPORTER", "SHUNTER", 2),
    ("+", "SHUNTER", 2),
  )
  tab = open_with_save(save_of([entry(1000, words: words)]), "/?line=1000")
  expect track(tab) == letters and heading(tab) == "Line 1000 · {cars} cars"
}

test "a save from before there were yards opens as it did" {
  tab = open_with_save(save_of([entry(1, words: "REWARD DRIVER", stamps: "arrived")]))
  expect track(tab) == "WINTERWARDIVER" and stamps(tab) == "Arrived" and lever(tab) == "no lever"
}

// A page from before yards keeps just these fields, and would erase a shunt that's in any other.
test "shunts are saved in the fields that the older page has" {
  tab = open_muted("/?line=1000")
  lay(tab, "+REPEATED DETERMINES -SENSIBLE")
  expect tab.stored(:local, "logbook")
    == `{"last_line":1000,"entries":[[1000,{"words":["+REPEATED","DETERMINES","-SENSIBLE"],"stamps":[]}]]}`
}

test "a shunt that couldn't be saved is saved at the next move, beside another tab's save" {
  first = open_muted("/?line=1000")
  first.set_storage_full(true)
  lay(first, "+REPEATED DETERMINES")
  first.set_storage_full(false)
  second = open_tab("/?line=1")
  lay(second, "REWARD")
  first.press("s")
  expect lever(first) == "Leave a car: on"
  for tab in [first, second] { tab.reload() }
  expect track(first) == "SHUNTERPEATEDERMINES" and heading(first) == "Line 1000 · 3 cars"
  expect track(second) == "WINTERWARD"
}

test "whichever of two tabs lays a word, both have its shunt, and a lever stays on in just its own" {
  set_time_limit(120s)
  (number, seed) = (each(1000, 1001), each(0..3))
  puzzle = network.find(number).puzzle
  places = plain_rules.places(puzzle)
  tabs = [open_muted("/?line={number}"), open_tab("/?line={number}")]
  var rng = random.new(seed), path: List<Text> = [], is_on = [false, false]
  for _ in 0..40 {
    mover = rng.below(2)
    here = places.first_where(place => place.moves() == path.join(" ")) else panic("it was reached")
    gain = if is_on[mover] { here.gains(puzzle)[1] } else { 0 }
    if rng.below(5) < 2 {
      tabs[mover].press("s")
      if here.gains(puzzle).size == 2 { is_on[mover] = not is_on[mover] }
    } else if rng.choice(here.ways_out(puzzle, gain: gain)) is some(word) {
      tabs[mover].click(word)
      path.push(["-", "", "+"][gain + 1] + word)
      is_on = [false, false]
    } else {
      tabs[mover].press("backspace")
      if path.pop() is not none { is_on = [false, false] }
    }

    now = places.first_where(place => place.moves() == path.join(" ")) else panic("it's a way out")
    letters = List.filled_by(now.words.size, i => Text(now.words[i][now.trains[i]..]))
    for i, tab in tabs {
      expect track(tab) == puzzle.opening + letters.join("")
      expect heading(tab) == "Line {number} · {now.cars().with_noun("car", "cars")}"
      expect lever(tab).ends_with(": on") == is_on[i]
    }
  }
}
