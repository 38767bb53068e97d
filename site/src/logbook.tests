import ./sample { written }
import ./winter_halt { winter_halt }

table Junk | json: Str {
  null     | "null"
  zero     | "0"
  huge     | "1e99"
  name     | `"night_owl"`
  list     | "[[]]"
  record   | `{"stamps":7}`
}

// Each is a place where junk can be, apart from the second entry that a line shouldn't have.
type Damage = last_line | number | entry | words | word | stamp | second_entry

test "whatever else is damaged, a line keeps just the stamps and track that can be read" (
  earned: List<Stamp>,
  damage: List<Damage>,
  junk: Junk,
) {
  var names = earned.map(stamp => "\"{stamp.name}\"")
  if damage.has(:stamp) { names.insert(names.size / 2, junk.json) }
  words = if damage.has(:words) {
    Text(junk.json)
  } else {
    `["REWARD",` + (if damage.has(:word) { "{junk.json}," } else { "" }) + `"DRIVER"]`
  }

  var entries: List<Text> = [`[1,{"words":` + words + `,"stamps":[` + names.join(",") + "]}]"]
  if damage.has(:number) {
    entries.insert(0, "[{junk.json}," + `{"stamps":["express"]}]`)
  }

  if damage.has(:entry) { entries.insert(0, "{junk.json},[2,{junk.json}]") }
  if damage.has(:second_entry) { entries.push(`[1,{}]`) }
  last_line = if damage.has(:last_line) { junk.json } else { "6" }
  log = read_save(`{"last_line":` + last_line + `,"entries":[` + entries.join(",") + "]}")
    else panic("nothing was read")

  expect log.last_line == if damage.has(:last_line) { 1 } else { 6 }
  for stamp in Stamp.all { expect log.stamps(1).has(stamp) == earned.has(stamp) }
  expect log.stamps(2).is_empty()
  expect written(log.track(winter_halt()).moves())
    == if damage.has(:words) { "" } else if damage.has(:word) { "REWARD" } else { "REWARD DRIVER" }

  // The next move saves the logbook as it was read.
  expect read_save(json.encode(log)) == log
}

type Key = entries | entrics | last_line

test "a save can be read just when it has a list of entries, whatever else it has" (
  members: List<(Key, json.Sample)>,
) {
  fields = Map.of(members, ((name, value)) => (Text(name.name), value))
  save = json.Sample.object(fields.map((name, value) => (Text(name), value)))
  expect (read_save(json.encode(save.tree())) is not none)
    == (fields.get("entries") is some(:list(_)))
}
