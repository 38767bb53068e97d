// Reading a save, which may have been damaged or edited by hand.
part of logbook

// A value that can't be read costs only itself, and not the rest of the save. This is none if the
// text has no list of entries to go through.
pub fn read_save(text: Str) -> Logbook? {
  save = json.parse(text) catch _ { return none }

  // This comes first, since decoding would take a missing list for an empty one.
  pairs = try save.at("entries").as_list()
  if json.try_decode<Logbook>(text) is some(whole) { return whole }

  var salvaged = Logbook {}
  if save.at("last_line").as_int() is some(number) and LineNumber.of(number) is some(last_line) {
    salvaged.last_line = last_line
  }

  for pair in pairs {
    number = pair.item(0).as_int() else continue
    salvaged.entries.get_or_insert(number, Entry {}).salvage(pair.item(1))
  }

  salvaged
}

// A line that's in the save twice gets the stamps of both, and the longer track.
fn Entry.salvage(edit self, saved: json.Node) {
  names = (saved.at("stamps").as_list() else json.no_items).list()
  @stamps =
    Stamp.all.filter(stamp => @stamps.has(stamp) or names.any(name => name.as_text() == stamp.name))

  var words = List<Text>()
  for word in saved.at("words").as_list() else json.no_items {
    words.push(word.as_text() else break)
  }

  if words.size > @words.size { @words = words }
}
