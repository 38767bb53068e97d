import test_tabs { css, open_tab }
import ./playing { lay, ride, stamps, track }

with test_tabs

test "the track is still there after a reload, without what was taken up" {
  tab = open_tab("/")
  lay(tab, "REWARD DRIVER RELAY")
  tab.click("Take up")
  tab.reload()
  expect track(tab) == "WINTERWARDIVER"
}

test "stamps add up over rides, even in two tabs at once" {
  (first, second) = (open_tab("/"), open_tab("/"))
  lay(first, "REWARD DRIFTING GNOCCHI")
  lay(second, "REWARD DRIVER RELAY YAWNING")
  expect stamps(first) == ""
  ride(first)
  expect first.count(css(".more")) == 1
  ride(second)
  expect second.count(css(".more")) == 0
  first.reload()
  expect stamps(first) == "Arrived, Express, All aboard"
}

test "an edited save is laid only as far as the rules allow" {
  tab = open_tab("/")
  tab.store(:local, "logbook", `{"entries":[[1,{"words":["REWARD","YACHT","DRIVER"]}]]}`)
  tab.reload()
  expect track(tab) == "WINTERWARD"
  tab.store(:local, "logbook", `{"last_line":0}`)
  tab.reload()
  expect track(tab) == "WINTER"
}

test "the game can be played when nothing can be saved" {
  tab = open_tab("/")
  tab.set_storage_full(true)
  lay(tab, "REWARD DRIFTING GNOCCHI")
  ride(tab)
  expect stamps(tab) == "Arrived, Express"
}

test "sound that's turned off stays off" {
  tab = open_tab("/")
  expect tab.attribute("Sound", "aria-pressed") == "true"
  tab.click("Sound")
  tab.reload()
  expect tab.attribute("Sound", "aria-pressed") == "false"
}
