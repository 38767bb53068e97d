// A save may have been edited by hand, or written by another version of the page.
import test_tabs { BrowserTab }
import ./playing { lay, message, open_muted, stamps, track }
import ./stamps as awards { Stamp }

with test_tabs

fn open_with_save(save: Str) -> BrowserTab {
  tab = open_muted("/?line=1")
  tab.store(:local, "logbook", save)
  tab.reload()
  tab
}

test "an unknown stamp on one line doesn't cost another line its stamps and track" {
  winter = `[1,{"words":["REWARD"],"stamps":["arrived","express"]}]`
  tab = open_with_save(`{"entries":[[2,{"stamps":["night_owl"]}],` + winter + `]}`)
  lay(tab, "DRIVER")
  tab.reload()
  expect stamps(tab) == "Arrived, Express" and track(tab) == "WINTERWARDIVER"
}

test "the player is told if none of a save can be read, and a copy of it is kept" {
  save = each(`{"entries":[[1,{"stamps":["arrived"]}]`, `{"entries":7}`, "[]")
  tab = open_with_save(save)
  expect message(tab).starts_with("Your saved game couldn't be read")
  lay(tab, "REWARD")
  expect tab.stored(:local, "logbook.unread") == save
  tab.reload()
  expect message(tab).starts_with("Pick a word that begins DR")
}

table Junk | json: Str {
  null     | "null"
  zero     | "0"
  huge     | "1e99"
  name     | `"night_owl"`
  list     | "[[]]"
  record   | `{"stamps":7}`
}

// Each is a place where junk can be, apart from the second entry that a line shouldn't have.
type Damage = last_line | number | entry | words | word | stamp | second_entry

test "whatever else is damaged, a line keeps just the stamps and track that can be read" (
  earned: List<Stamp>,
  damage: List<Damage>,
  junk: Junk,
) {
  set_time_limit(120s)
  var names = earned.map(stamp => "\"{stamp.name}\"")
  if damage.has(:stamp) { names.insert(names.size / 2, junk.json) }
  words = if damage.has(:words) {
    Text(junk.json)
  } else {
    `["REWARD",` + (if damage.has(:word) { "{junk.json}," } else { "" }) + `"DRIVER"]`
  }

  var entries: List<Text> = [`[1,{"words":` + words + `,"stamps":[` + names.join(",") + "]}]"]
  if damage.has(:number) {
    entries.insert(0, "[{junk.json}," + `{"stamps":["express"]}]`)
  }

  if damage.has(:entry) { entries.insert(0, "{junk.json},[2,{junk.json}]") }
  if damage.has(:second_entry) { entries.push(`[1,{}]`) }
  last_line = if damage.has(:last_line) { junk.json } else { "1" }
  tab = open_with_save(`{"last_line":` + last_line + `,"entries":[` + entries.join(",") + "]}")

  // A move on another line saves the logbook as it was read.
  tab.visit("/?line=6")
  lay(tab, "REGIONAL")
  tab.reload()
  expect track(tab) == "STRANGERIONAL"

  tab.visit("/?line=1")
  expect stamps(tab)
    == Stamp.all.filter(stamp => earned.has(stamp)).map(stamp => stamp.title).join(", ")
  expect track(tab)
    == if damage.has(:words) {
      "WINTER"
    } else if damage.has(:word) {
      "WINTERWARD"
    } else {
      "WINTERWARDIVER"
    }
}
