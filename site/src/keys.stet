// The keyboard's shortcuts. The same list fills the list of keys in the help.
import widgets/shortcuts { Command }
import ./game
import ./scene/camera
import ./words

pub type Shortcut =
  | pick_who(Int)
  | pick_move(Int)
  | give
  | take_back
  | give_again
  | hint
  | look(F64)

const who_keys: List<Text> = ["1", "2", "3", "4", "5", "6", "7", "8"]
const move_keys: List<Text> = ["q", "w", "e", "r", "t", "y", "u", "i", "o"]

pub live commands = card_commands() + [
  Command { id: Shortcut.give, label: "Give the order", keys: "g" },
  Command { id: Shortcut.take_back, label: "Undo", keys: "mod+z" },
  Command { id: Shortcut.give_again, label: "Redo", keys: "mod+shift+z" },
  Command { id: Shortcut.hint, label: "Hint", keys: "h" },
  Command { id: Shortcut.look(1.0), label: "Look a step higher", keys: "." },
  Command { id: Shortcut.look(-1.0), label: "Look a step lower", keys: "," },
]

fn card_commands() -> List<Command<Shortcut>> {
  var found = List<Command<Shortcut>>()
  for i, who in game.level.whos {
    found.push(Command { id: :pick_who(i), label: words.who_label(who), keys: who_keys[i] })
  }

  for i, move in game.level.moves {
    found.push(Command { id: :pick_move(i), label: words.move_label(move), keys: move_keys[i] })
  }

  found
}

pub fn run(shortcut: Shortcut) {
  match shortcut {
    :pick_who(index) => game.pick_who(game.level.whos[index])
    :pick_move(index) => game.pick_move(game.level.moves[index])
    :give => game.give_order()
    :take_back => game.take_back()
    :give_again => game.give_again()
    :hint => game.toggle_hint()
    :look(steps) => camera.climb(steps)
  }
}
