// Two tabs play at random while the storage fills and empties, beside a plain model of what each
// should show and what should be saved.
import random
import test_tabs { BrowserTab, open_tab }
import ./logbook
import ./network
import ./playing { open_from_map, open_muted, ride, stamps, track }

with test_tabs

// A way down each of the first two lines. Both earn Arrived and Express.
const ways_down: List<List<Text>> = [
  ["REWARD", "DRIFTING", "GNOCCHI"],
  ["RAIL", "LARGEST", "TUNNEL"],
]

// For each of those lines, how many of its words are laid, and whether it has its stamps.
data Progress { laid: List<Int> = [0, 0], is_stamped: List<Bool> = [false, false] }

data Player { tab: BrowserTab, line: Int, known: Progress = Progress {} }

type Turn = lay_next | backspace | ride | change_line | hint | refused_word

// Laying and riding get extra turns, so that stamps are often earned.
const turns: List<Turn> = Turn.all[..] + [:lay_next, :lay_next, :lay_next, :ride, :ride]

// Returns false if the turn can't be taken just now.
fn Player.make(edit self, turn: Turn) -> Bool {
  (words, laid) = (ways_down[@line], @known.laid[@line])
  match turn {
    :lay_next | :hint | :refused_word if laid == words.size => return false
    :backspace | :refused_word if laid == 0 => return false
    :ride if laid < words.size => return false
    :lay_next => {
      @tab.click(words[laid])
      @known.laid[@line] += 1
    }
    :backspace => {
      @tab.press("backspace")
      @known.laid[@line] -= 1
    }
    :ride => {
      if not @tab.is_visible("Send the train") { return false }
      ride(@tab)
      @known.is_stamped[@line] = true
    }
    :change_line => {
      @line = 1 - @line
      open_from_map(@tab, network.charted[@line].name)
    }
    :hint => @tab.click("Hint")
    :refused_word => @tab.click(words[0])
  }

  true
}

// A tab takes up what another has saved, but not in place of unsaved track that's on its screen.
fn Player.hear(edit self, before: Progress, saved: Progress) {
  for line in 0..2 {
    @known.is_stamped[line] = @known.is_stamped[line] or saved.is_stamped[line]
    is_in_hand = line == @line and @known.laid[line] != before.laid[line]
    if saved.laid[line] != before.laid[line] and not is_in_hand {
      @known.laid[line] = saved.laid[line]
    }
  }
}

fn Player.check_screen(self) {
  puzzle = network.find(@line + 1).puzzle
  letters = ways_down[@line][..@known.laid[@line]].map(word => word[puzzle.cars..])
  expect track(@tab) == puzzle.opening + letters.join("")
  expect stamps(@tab) == if @known.is_stamped[@line] { "Arrived, Express" } else { "" }
}

fn in_storage(tab: BrowserTab) -> Progress {
  text = tab.stored(:local, "logbook") else return Progress {}
  book = logbook.read_save(text) else panic("the save can't be read")
  Progress {
    laid: List.filled_by(2, line => book.track(network.find(line + 1)).moves().size),
    is_stamped: List.filled_by(2, line => book.stamps(line + 1) == [:arrived, :express]),
  }
}

test "any move with room saves all that its tab has done, and keeps what the other has saved" {
  set_time_limit(120s)
  var players: List<Player> = [
    Player { tab: open_muted("/?line=1"), line: 0 },
    Player { tab: open_tab("/?line=2"), line: 1 },
  ]
  var rng = random.new(each(0..12)), saved = Progress {}, is_full = false
  for step in 0..60 {
    if step == 0 or rng.below(5) == 0 {
      is_full = not is_full
      players[0].tab.set_storage_full(is_full)
    }

    mover = rng.below(2)
    if not players[mover].make(turns[rng.below(turns.size)]) { continue }
    if not is_full {
      now = copy players[mover].known
      players[1 - mover].hear(saved, now)
      saved = now
    }

    expect in_storage(players[0].tab) == saved
    for player in players { player.check_screen() }
  }
}
