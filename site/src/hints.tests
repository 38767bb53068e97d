import test_tabs { css, open_tab }
import ./network
import ./playing { lay, message, open_muted, ride }
import ./sample_saves { entry, open_with_save, save_of }
import ./solver { Descent }

test "from anywhere on a charted line, following the hints earns the missing stamp" {
  set_time_limit(120s)
  opened = network.find(network.charted[each(0..10)].number)
  missing = each(0..3)
  for start in solver.routes_from(opened.start()) {
    var route = copy start
    while hint(opened, route, Stamp.all[..missing]) is some(advice) {
      for _ in 0..advice.take_up { route.take_up() }
      route.lay(advice.move.word, shunt: advice.move.shunt)
    }

    expect route.has_arrived() and opened.targets().awards(Stamp.all[missing], Descent.of(route))
  }
}

test "a first-time player is told to take up track only if it can't reach the valley" {
  opened = network.find(network.charted[each(0..10)].number)
  for route in solver.routes_from(opened.start()) {
    goes_back = hint(opened, route, []) is some(advice) and advice.take_up > 0
    expect goes_back == solver.descents(route).is_empty()
  }
}

test "a hint names the next word, or how far to go back, for the stamp that's missing"
    with test_tabs {
  tab = open_tab("/")
  tab.click("Hint")
  expect message(tab) == "To reach the valley, lay REWARD next."
  expect tab.texts(css(".hinted span")) == ["REWARD"]
  lay(tab, "REWARD DRIFTING GNOCCHI")
  ride(tab)
  tab.click("Take up")
  tab.click("Hint")
  expect message(tab) == "For the All aboard stamp, take up 1 word and lay DRIVER instead."
}

test "a hint aims for a stamp that this line is missing" with test_tabs {
  tab = open_muted("/?line=6")
  tab.store(:local, "logbook", `{"entries":[[6,{"stamps":["arrived","express"]}]]}`)
  tab.click("Hint")
  expect message(tab) == "For the All aboard stamp, lay REGIONAL next."
}

test "with every stamp earned, a hint aims for the valley, and marks a word only if it's next"
    with test_tabs {
  winter = entry(1, words: "REWARD DREDGE", stamps: "arrived express all_aboard")
  tab = open_with_save(save_of([winter]))
  tab.click("Hint")
  expect message(tab) == "To reach the valley, take up 1 word and lay DRIFTING instead."
  expect tab.count(css(".hinted")) == 0
  tab.click("Take up")
  tab.click("Hint")
  expect message(tab) == "To reach the valley, lay DRIFTING next."
  expect tab.texts(css(".hinted span")) == ["DRIFTING"]
}
