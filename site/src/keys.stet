// Playing from the keyboard.
import widgets/list_keys
import widgets/shortcuts { Command }
import ./game

pub type Shortcut = next_word | previous_word | lever | take_up | hint

pub const commands: List<Command<Shortcut>> = [
  Command { id: :next_word, label: "Next gold word", keys: "right" },
  Command { id: :previous_word, label: "Previous gold word", keys: "left" },
  Command { id: :lever, label: "Work a yard's lever", keys: "s" },
  Command { id: :take_up, label: "Take up a word", keys: "backspace" },
  Command { id: :hint, label: "Ask for a hint", keys: "h" },
]

var listener = shortcuts.Listener()

pub fn press(event: KeyEvent) {
  match @listener.press(event, commands) else return {
    :next_word => focus_word(:next)
    :previous_word => focus_word(:previous)
    :lever => if not event.repeat { game.act(:work_lever) }
    :take_up => game.act(:take_up)
    :hint => if not game.route.has_arrived() { game.act(:ask_for_hint) }
  }
}

fn focus_word(move: list_keys.Move) {
  words = Window.find(".word.next", "")
  focused = words.find_where(((_, has_focus)) => has_focus)
  index = list_keys.item_after(move, focused, words.size, :wrap, _ => true) else return
  Window.focus_match(".word.next", index)
}
