// A save may have been edited by hand, or written by another version of the page.
import test_tabs { css }
import ./playing { heading, lay, message, open_muted, stamps, track }
import ./sample_saves { entry, open_with_save, save_of }

with test_tabs

test "an unknown stamp on one line doesn't cost another line its stamps and track" {
  winter = entry(1, words: "REWARD", stamps: "arrived express")
  tab = open_with_save(save_of([entry(2, stamps: "night_owl"), winter]))
  lay(tab, "DRIVER")
  tab.reload()
  expect stamps(tab) == "Arrived, Express" and track(tab) == "WINTERWARDIVER"
}

test "the player is told if none of a save can be read, and a copy of it is kept" {
  save = each(`{"entries":[[1,{"stamps":["arrived"]}]`, `{"entries":7}`, "[]")
  tab = open_with_save(save)
  expect message(tab).starts_with("Your saved game couldn't be read")
  lay(tab, "REWARD")
  expect tab.stored(:local, "logbook.unread") == save
  tab.reload()
  expect message(tab).starts_with("Pick a word that begins DR")
}

test "a save with no list of entries can't be read" {
  save = each(
    `{"last_line":1,"entrics":[[1,{"words":["REWARD"],"stamps":["arrived"]}]]}`,
    `{}`,
    `{"last_line":5}`,
    `{"entries":null}`,
  )
  tab = open_with_save(save)
  expect message(tab).starts_with("Your saved game couldn't be read")
  lay(tab, "RECIPE")
  expect tab.stored(:local, "logbook.unread") == save and message(tab).starts_with("Dead end!")
}

test "the player is told of a save that goes bad while the page is open, too" {
  (save, is_asleep) = (each(`{}`, "junk"), each(false, true))
  tab = open_muted("/?line=1")
  lay(tab, "REWARD")
  if is_asleep { tab.hide() }
  tab.store(:local, "logbook", save, is_heard: not is_asleep)
  if is_asleep { tab.show() }
  expect message(tab) == "Your saved game couldn't be read, so only this track is left."
  lay(tab, "DRIVER")
  expect tab.stored(:local, "logbook.unread") == save and track(tab) == "WINTERWARDIVER"
}

test "an empty list of entries is a good save, and having none needs no message either" {
  tab = if each(true, false) {
    open_with_save(`{"last_line":1,"entries":[]}`)
  } else {
    open_muted()
  }

  expect message(tab).starts_with("The train backs out")
  lay(tab, "RECIPE")
  expect tab.stored(:local, "logbook.unread") is none
}

test "a stamp that's in a save twice counts once" {
  tab = open_with_save(save_of([entry(1, stamps: "arrived arrived express express")]))
  tab.click("Lines")
  expect tab.attribute(css(".postcard[aria-label='Winter Halt']"), "aria-description")
    == "2 cars, 2 of 3 stamps"
}

test "an edited save is laid only as far as the rules allow" {
  expect track(open_with_save(save_of([entry(1, words: "REWARD YACHT DRIVER")]))) == "WINTERWARD"
}

test "a save whose last line is no line opens the first, and loses nothing else" {
  save = `{"last_line":0,"entries":[[1,{"words":["REWARD"],"stamps":["arrived"]}]]}`
  tab = open_with_save(save, "/")
  expect tab.address() == "/?line=1" and track(tab) == "WINTERWARD" and stamps(tab) == "Arrived"
  expect message(tab).starts_with("Pick a word that begins DR")
}

test "a saved shunt that the rules refuse ends the track there" {
  (words, letters, cars) = each(
    ("+REPORTER +RETIRED DERAILED", "SHUNTERPORTER", 3),
    ("+REPORTER RETIRED -DERAILED", "SHUNTERPORTERIRED", 3),
    ("REVELER REPEATED +DEEPEN", "SHUNTERVELERPEATED", 2),
    ("-REPORTER", "SHUNTER", 2),
    ("++REPORTER", "SHUNTER", 2),
    ("+", "SHUNTER", 2),
  )
  tab = open_with_save(save_of([entry(1000, words: words)]), "/?line=1000")
  expect track(tab) == letters and heading(tab) == "Line 1000 · {cars} cars"
}
