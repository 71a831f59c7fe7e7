// The keyboard's shortcuts. The same list fills the help sheet.
import widgets/shortcuts { Command, Listener }
import ./game
import ./rules/deck { Side }
import ./rules/longings { Longing }

pub type Shortcut =
  | wave_aboard
  | cast_off
  | toss(Side)
  | rummage(Int)
  | plan(Size)
  | spyglass
  | help

pub const commands: List<Command<Shortcut>> = [
  Command { id: :wave_aboard, label: "Wave more aboard", keys: "w" },
  Command { id: :cast_off, label: "Cast off", keys: "c" },
  Command { id: :toss(:left), label: "Toss off the left", keys: "left" },
  Command { id: :toss(:right), label: "Toss off the right", keys: "right" },
  Command { id: :rummage(-1), label: "Pick up the item above", keys: "up" },
  Command { id: :rummage(1), label: "Pick up the item below", keys: "down" },
  Command { id: :plan(0), label: "Plan it for sight 1", keys: "1" },
  Command { id: :plan(1), label: "Plan it for sight 2", keys: "2" },
  Command { id: :plan(2), label: "Plan it for sight 3", keys: "3" },
  Command { id: :plan(3), label: "Plan it for sight 4", keys: "4" },
  Command { id: :plan(4), label: "Plan it for sight 5", keys: "5" },
  Command { id: :spyglass, label: "Hold for a closer look", keys: "s" },
  Command { id: :help, label: "Pause, and show this", keys: "?" },
]

var listener = Listener()

pub fn hear(key: KeyEvent) {
  shortcut = @listener.press(key, commands) else return
  if key.repeat and shortcut != :spyglass { return }
  match shortcut {
    :wave_aboard => game.order(:wave_aboard)
    :cast_off => game.order(:cast_off)
    :toss(side) => game.order(:toss_off(game.in_hand, side))
    :rummage(by) =>
      game.take_in_hand(Longing.all[(Int(game.in_hand) + by).floor_mod(Longing.all.size)])
    :plan(turn) => game.plan(turn)
    :spyglass => game.order(:raise_spyglass)
    :help => game.set_paused(true)
  }
}
