// The game goes on when a save fails, and what it couldn't save is saved once there's room.
import random
import test_tabs { BrowserTab, open_tab }
import ./logbook
import ./network
import ./playing { heading, lay, lever, open_from_map, open_muted, ride, stamps, track }

with test_tabs

test "the game can be played when nothing can be saved" {
  tab = open_tab("/")
  tab.set_storage_full(true)
  lay(tab, "REWARD DRIFTING GNOCCHI")
  ride(tab)
  expect stamps(tab) == "Arrived, Express"
}

test "stamps that couldn't be saved outlast their ticket, and are saved once there's room" {
  tab = open_muted()
  tab.set_storage_full(true)
  lay(tab, "REWARD DRIFTING GNOCCHI")
  ride(tab)
  tab.click("Start over")
  expect stamps(tab) == "Arrived, Express"
  tab.set_storage_full(false)
  lay(tab, "REWARD")
  tab.reload()
  expect stamps(tab) == "Arrived, Express"
}

test "track that couldn't be saved is still there when its tab is shown again" {
  tab = open_muted()
  lay(tab, "REWARD")
  tab.set_storage_full(true)
  lay(tab, "DRIVER")
  tab.hide()
  tab.show()
  expect track(tab) == "WINTERWARDIVER"
}

test "stamps that couldn't be saved are saved at the next move, though another tab has saved since" {
  first = open_muted("/?line=1")
  first.set_storage_full(true)
  lay(first, "REWARD DRIFTING GNOCCHI")
  ride(first)
  first.set_storage_full(false)
  second = open_tab("/?line=7")
  lay(second, "DRUM")
  first.click("Start over")
  lay(first, "REWARD")
  for tab in [first, second] { tab.reload() }
  expect stamps(first) == "Arrived, Express" and track(first) == "WINTERWARD"
  expect track(second) == "DANGLEDRUM"
}

test "a shunt that couldn't be saved is saved at the next move, beside another tab's save" {
  first = open_muted("/?line=1000")
  first.set_storage_full(true)
  lay(first, "+REPEATED DETERMINES")
  first.set_storage_full(false)
  second = open_tab("/?line=1")
  lay(second, "REWARD")
  first.press("s")
  expect lever(first) == "Leave a car: on"
  for tab in [first, second] { tab.reload() }
  expect track(first) == "SHUNTERPEATEDERMINES" and heading(first) == "Line 1000 · 3 cars"
  expect track(second) == "WINTERWARD"
}

test "a save that follows a failed one keeps another tab's, even if this tab never heard of it" {
  tab = open_muted()
  theirs = `{"entries":[[7,{"words":["DRUM"],"stamps":["arrived"]}]]}`
  is_before_failure = each(true, false)
  if is_before_failure { tab.store(:local, "logbook", theirs, is_heard: false) }
  tab.set_storage_full(true)
  lay(tab, "REWARD")
  tab.set_storage_full(false)
  if not is_before_failure { tab.store(:local, "logbook", theirs, is_heard: false) }
  expect tab.is_visible("Dismiss")
  lay(tab, "DRIVER")
  expect not tab.is_visible("Dismiss")
  tab.reload()
  other = open_tab("/?line=7")
  expect track(tab) == "WINTERWARDIVER" and track(other) == "DANGLEDRUM"
  expect stamps(other) == "Arrived"
}

test "a dismissed notice of a failed save stays away until a save has worked" {
  tab = open_muted()
  tab.set_storage_full(true)
  lay(tab, "REWARD")
  tab.click("Dismiss")
  lay(tab, "DRIVER")
  expect not tab.is_visible("Dismiss")
  tab.set_storage_full(false)
  lay(tab, "RELAY")
  tab.set_storage_full(true)
  tab.click("Take up")
  expect tab.is_visible("Dismiss")
  tab.reload()
  expect track(tab) == "WINTERWARDIVERLAY"
}

test "a move that leaves the track alone saves it too, but a key that does nothing doesn't" {
  (laid, way, is_move) = each(
    ("REWARD", "Hint", true),
    ("REWARD", "YACHT", true),
    ("REWARD DRIFTING GNOCCHI", "Send the train", true),
    ("REWARD", "s", false),
    ("REWARD DRIFTING GNOCCHI", "h", false),
  )
  tab = open_muted()
  tab.set_storage_full(true)
  lay(tab, laid)
  shown = track(tab)
  tab.set_storage_full(false)
  if is_move { tab.click(way) } else { tab.press(way) }
  tab.reload()
  expect track(tab) == if is_move { shown } else { "WINTER" }
}

// In the rest of this file, two tabs play at random while the storage fills and empties, beside a
// plain model of what each should show and what should be saved.

// A way down each of the first two lines. Both earn Arrived and Express.
const ways_down: List<List<Text>> = [
  ["REWARD", "DRIFTING", "GNOCCHI"],
  ["RAIL", "LARGEST", "TUNNEL"],
]

// For each of those lines, how many of its words are laid, and whether it has its stamps.
data Progress { laid: List<Int> = [0, 0], is_stamped: List<Bool> = [false, false] }

data Player { tab: BrowserTab, line: Int, known: Progress = Progress {} }

type Turn = lay_next | backspace | ride | change_line | hint | refused_word

// Laying and riding get extra turns, so that stamps are often earned.
const turns: List<Turn> = Turn.all[..] + [:lay_next, :lay_next, :lay_next, :ride, :ride]

// Returns false if the turn can't be taken just now.
fn Player.make(edit self, turn: Turn) -> Bool {
  (words, laid) = (ways_down[@line], @known.laid[@line])
  match turn {
    :lay_next | :hint | :refused_word if laid == words.size => return false
    :backspace | :refused_word if laid == 0 => return false
    :ride if laid < words.size => return false
    :lay_next => {
      @tab.click(words[laid])
      @known.laid[@line] += 1
    }
    :backspace => {
      @tab.press("backspace")
      @known.laid[@line] -= 1
    }
    :ride => {
      if not @tab.is_visible("Send the train") { return false }
      ride(@tab)
      @known.is_stamped[@line] = true
    }
    :change_line => {
      @line = 1 - @line
      open_from_map(@tab, network.charted[@line].name)
    }
    :hint => @tab.click("Hint")
    :refused_word => @tab.click(words[0])
  }

  true
}

// A tab takes up what another has saved, but not in place of unsaved track that's on its screen.
fn Player.hear(edit self, before: Progress, saved: Progress) {
  for line in 0..2 {
    @known.is_stamped[line] = @known.is_stamped[line] or saved.is_stamped[line]
    is_in_hand = line == @line and @known.laid[line] != before.laid[line]
    if saved.laid[line] != before.laid[line] and not is_in_hand {
      @known.laid[line] = saved.laid[line]
    }
  }
}

fn Player.check_screen(self) {
  puzzle = network.find(@line + 1).puzzle
  letters = ways_down[@line][..@known.laid[@line]].map(word => word[puzzle.cars..])
  expect track(@tab) == puzzle.opening + letters.join("")
  expect stamps(@tab) == if @known.is_stamped[@line] { "Arrived, Express" } else { "" }
}

fn in_storage(tab: BrowserTab) -> Progress {
  text = tab.stored(:local, "logbook") else return Progress {}
  book = logbook.read_save(text) else panic("the save can't be read")
  Progress {
    laid: List.filled_by(2, line => book.track(network.find(line + 1)).moves().size),
    is_stamped: List.filled_by(2, line => book.stamps(line + 1) == [:arrived, :express]),
  }
}

test "any move with room saves all that its tab has done, and keeps what the other has saved" {
  set_time_limit(120s)
  var players: List<Player> = [
    Player { tab: open_muted("/?line=1"), line: 0 },
    Player { tab: open_tab("/?line=2"), line: 1 },
  ]
  var rng = random.new(each(0..12)), saved = Progress {}, is_full = false
  for step in 0..60 {
    if step == 0 or rng.below(5) == 0 {
      is_full = not is_full
      players[0].tab.set_storage_full(is_full)
    }

    mover = rng.below(2)
    if not players[mover].make(turns[rng.below(turns.size)]) { continue }
    if not is_full {
      now = copy players[mover].known
      players[1 - mover].hear(saved, now)
      saved = now
    }

    expect in_storage(players[0].tab) == saved
    for player in players { player.check_screen() }
  }
}
