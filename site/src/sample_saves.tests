// Saves for the tests to put in storage. They're written out here, and not by the game's own code.
import test_tabs { BrowserTab }
import ./playing { open_muted }

fn json_list(items: Str) -> Text {
  "[" + items.words().list().map(item => "\"{item}\"").join(",") + "]"
}

// One line's part of a save. It leaves out a field that would be empty, which a save may do.
pub fn entry(number: Int, words: Str = "", stamps: Str = "") -> Text {
  var fields = List<Text>()
  if words != "" { fields.push(`"words":` + json_list(words)) }
  if stamps != "" { fields.push(`"stamps":` + json_list(stamps)) }
  "[{number},\{{fields.join(",")}}]"
}

pub fn save_of(entries: [Text]) -> Text { `{"entries":[` + entries.join(",") + "]}" }

expect save_of([entry(1, words: "REWARD DRIVER", stamps: "arrived"), entry(2)])
  == `{"entries":[[1,{"words":["REWARD","DRIVER"],"stamps":["arrived"]}],[2,{}]]}`

pub fn open_with_save(save: Str, address: Str = "/?line=1") -> BrowserTab {
  tab = open_muted(address)
  tab.store(:local, "logbook", save)
  tab.visit(address)
  tab
}
