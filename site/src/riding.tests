// The ride, as it's seen on the page, and the stamps at its end.
import test_tabs { BrowserTab, css, open_tab, wait }
import ./playing { lay, message, open_from_map, open_muted, ride, stamps, track }

with test_tabs

fn engine_place(tab: BrowserTab) -> Text? { tab.attribute(css(".engine"), "transform") }

test "the train waits at the summit, reverses on each ledge, and ends in the valley" {
  tab = open_muted()
  lay(tab, "REWARD DRIFTING")
  expect not tab.is_visible("Send the train")
  lay(tab, "GNOCCHI")
  expect tab.count(css(".car")) == 2 and engine_place(tab) == "translate(260 -20)"
  tab.click("Send the train")
  wait(1750ms)
  expect engine_place(tab) == "translate(468 40)" and tab.texts(css(".current")) == ["WINTER"]
  wait(2s)
  expect engine_place(tab) == "translate(260 100)" and tab.texts(css(".current")) == ["REWARD"]
  wait(6s)
  expect engine_place(tab) == "translate(312 280)"
  expect tab.is_visible("Safely down!")
}

test "taking up track under a moving train sends it back to the summit" {
  tab = open_muted()
  lay(tab, "REWARD DRIFTING GNOCCHI")
  tab.click("Send the train")
  wait(7s)
  tab.click("Take up")
  wait(5s)
  expect engine_place(tab) == "translate(260 -20)"
  expect message(tab).starts_with("Pick a word that begins GN")
}

test "riding again starts from the summit" {
  tab = open_muted()
  lay(tab, "REWARD DRIFTING GNOCCHI")
  tab.click("Send the train")
  wait(9s)
  tab.click("Ride again")
  wait(1750ms)
  expect engine_place(tab) == "translate(468 40)"
}

test "there's smoke just during the ride, and fireworks just after it" {
  tab = open_muted()
  lay(tab, "REWARD DRIFTING GNOCCHI")
  tab.press("h")
  expect message(tab) == "The track reaches the valley, and the line is clear!"
  expect tab.count(css(".puff")) == 0 and tab.count(css(".firework")) == 0
  tab.click("Send the train")
  wait(2s)
  expect tab.count(css(".puff")) > 0 and tab.count(css(".firework")) == 0
  tab.click("Skip to the valley")
  expect tab.count(css(".puff")) == 0 and tab.count(css(".firework")) == 5
  tab.click("Take up")
  expect tab.count(css(".firework")) == 0
}

test "the train waits while its tab is hidden, and then goes on" {
  tab = open_muted()
  lay(tab, "REWARD DRIFTING GNOCCHI")
  tab.click("Send the train")
  wait(2s)
  tab.hide()
  wait(1m)
  tab.show()

  // The minute counts for a tenth of a second, so the engine is just leaving its stop at 468.
  expect engine_place(tab) == "translate(465.3 40)" and stamps(tab) == ""
  wait(7s)
  expect stamps(tab) == "Arrived, Express"
}

test "the camera follows the train, unless the player asks for less motion" {
  is_reduced = each(true, false)
  tab = open_tab("/")
  tab.set_reduced_motion(is_reduced)
  lay(tab, "REWARD DRIFTING GNOCCHI")
  tab.click("Send the train")
  wait(2s)
  camera = tab.attribute(css(".camera"), "transform") else ""
  expect camera.ends_with(if is_reduced { "scale(1)" } else { "scale(1.3)" })
}

test "the ticket counts the words and passengers, and has the stamps that they earn" {
  (words, figures, earned) = each(
    ("REWARD DRIFTING GNOCCHI", "3 words laid · 0 of 2 passengers", "Arrived, Express"),
    ("REWARD DRIVER RESERVOIR", "3 words laid · 1 of 2 passengers", "Arrived, Express"),
    ("REWARD DRIVER RELAY YAWNING", "4 words laid · 2 of 2 passengers", "Arrived, All aboard"),
  )
  tab = open_tab("/")
  expect tab.texts(css(".stamp small"))
    == ["Reach the valley", "Lay just 3 words", "Stop for 2 people"]
  lay(tab, words)
  ride(tab)
  expect tab.texts(css(".ticket p")) == [figures] and stamps(tab) == earned
}

test "a passenger boards when the train stops, and one that it runs past is left" {
  tab = open_muted()
  lay(tab, "REWARD DRIVER RESERVOIR")
  tab.click("Send the train")
  wait(5s)
  expect tab.count(css(".waiting")) == 2
  wait(1s)
  expect tab.count(css(".waiting")) == 1 and tab.count(css(".delivered")) == 0
  wait(4s)
  expect tab.attribute(css(".waiting"), "transform") == "translate(233 236)"
  expect tab.count(css(".delivered")) == 1
}

test "a double click sends the train, and doesn't skip the ride" {
  tab = open_tab("/")
  lay(tab, "REWARD DRIVER RESERVOIR")
  tab.double_click("Send the train")
  expect message(tab) == "The train is on its way down."
}

test "a ride that's cut short earns nothing" {
  tab = open_muted()
  lay(tab, "REWARD DRIFTING GNOCCHI")
  tab.click("Send the train")
  wait(2s)
  way = each("Take up", "Start over", "reload")
  if way == "reload" { tab.reload() } else { tab.click(way) }
  wait(10s)
  tab.reload()
  expect tab.count(css(".stamp")) == 3 and stamps(tab) == ""
}

test "changing lines during a ride stamps neither" {
  tab = open_muted()
  lay(tab, "REWARD DRIFTING GNOCCHI")
  tab.click("Send the train")
  wait(5s)
  open_from_map(tab, "Larkrise")
  wait(10s)
  tab.click("Lines")
  expect track(tab) == "RAVINE" and tab.count(css(".inked")) == 0
}
