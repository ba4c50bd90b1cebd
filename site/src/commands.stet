// What the buttons and the keys do.
import widgets/shortcuts { Command, Listener }
import ./game
import ./rules/bench { Tweak }
import ./rules/placement { fresh_copy }

pub type Action =
  | add
  | remove
  | next_copy
  | nudge(right: Int, up: Int)
  | resize_by(Int)
  | turn_by(Int)
  | mirror
  | settle
  | cancel
  | undo
  | redo
  | start_over

pub const commands: List<Command<Action>> = [
  Command { id: :add, label: "Add a copy", keys: "a" },
  Command { id: :next_copy, label: "Select the next copy", keys: "n" },
  Command { id: :nudge(-4, 0), label: "Nudge left", keys: "left" },
  Command { id: :nudge(4, 0), label: "Nudge right", keys: "right" },
  Command { id: :nudge(0, 4), label: "Nudge up", keys: "up" },
  Command { id: :nudge(0, -4), label: "Nudge down", keys: "down" },
  Command { id: :nudge(-1, 0), label: "A hair left", keys: "shift+left" },
  Command { id: :nudge(1, 0), label: "A hair right", keys: "shift+right" },
  Command { id: :nudge(0, 1), label: "A hair up", keys: "shift+up" },
  Command { id: :nudge(0, -1), label: "A hair down", keys: "shift+down" },
  Command { id: :turn_by(-1), label: "Turn left", keys: "q" },
  Command { id: :turn_by(1), label: "Turn right", keys: "e" },
  Command { id: :resize_by(-1), label: "Shrink", keys: "s" },
  Command { id: :resize_by(1), label: "Enlarge", keys: "w" },
  Command { id: :mirror, label: "Mirror", keys: "m" },
  Command { id: :settle, label: "Settle, or stop", keys: "f" },
  Command { id: :cancel, label: "Cancel a drag", keys: "escape" },
  Command { id: :remove, label: "Remove", keys: "backspace" },
  Command { id: :undo, label: "Undo", keys: "mod+z" },
  Command { id: :redo, label: "Redo", keys: "mod+shift+z" },
]

const unlisted: List<Command<Action>> = [Command { id: :remove, label: "Remove", keys: "delete" }]

var listener = Listener()

pub fn press_key(event: KeyEvent) {
  chosen = @listener.press(event, commands + unlisted) else return

  // Otherwise a held F would keep stopping Settle and starting it again.
  if chosen == :settle and event.repeat { return }
  perform(chosen)
}

// A slider that has the focus keeps the arrow keys for itself.
pub fn keep_arrows(event: KeyEvent) {
  if event.key.starts_with("Arrow") { event.stop_propagation() }
}

pub fn perform(chosen: Action) {
  selection = game.bench.selection() else fresh_copy
  match chosen {
    :add => game.change(it => it.add(fresh_copy))
    :remove => game.change(it => it.remove())
    :next_copy => game.change(it => it.select_next())
    :nudge(right, up) => tweak(:move(right, up))
    :resize_by(step) => tweak(:resize(selection.size + step))
    :turn_by(step) => tweak(:turn(selection.turn + step))
    :mirror => tweak(:mirror)
    :settle => game.toggle_settling()
    :cancel => game.change(it => {
      it.cancel_drag()
      it.stop_settling()
    })
    :undo => game.change(it => it.undo())
    :redo => game.change(it => it.redo())
    :start_over => game.start_over()
  }
}

pub fn tweak(change: Tweak) { game.change(it => it.tweak(change)) }
