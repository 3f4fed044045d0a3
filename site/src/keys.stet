// The keyboard's shortcuts. The arrow keys belong to the cells.
import widgets/shortcuts { Command }
import ./state/controls
import ./state/presses

pub type Shortcut = hold(Size) | undo | hint

pub const commands: List<Command<Shortcut>> = [
  Command { id: Shortcut.hold(0), label: "First piece", keys: "1" },
  Command { id: Shortcut.hold(1), label: "Second piece", keys: "2" },
  Command { id: Shortcut.hold(2), label: "Third piece", keys: "3" },
  Command { id: Shortcut.hold(3), label: "Fourth piece", keys: "4" },
  Command { id: Shortcut.undo, label: "Undo", keys: "u" },
  Command { id: Shortcut.hint, label: "Hint", keys: "h" },
]

var listener = shortcuts.Listener()

pub fn press(event: KeyEvent) {
  presses.hear_key(event)

  // There's no Redo, so a key that's held down mustn't go on undoing.
  if event.repeat { return }
  match @listener.press(event, commands) {
    some(:hold(card)) => {
      controls.hold(card)
      Window.focus("cell-{controls.cursor}")
    }
    some(:undo) => controls.undo()
    some(:hint) => presses.key_for_hint(event)
    none => {}
  }
}
