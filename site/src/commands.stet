// The keyboard's shortcuts.
import widgets/shortcuts { Command }
import ./document
import ./editor

pub type Action = undo | redo | remove | escape

pub const commands: List<Command<Action>> = [
  Command { id: :remove, label: "Remove what's selected", keys: "delete" },
  Command { id: :escape, label: "Cancel", keys: "escape" },
  Command { id: :undo, label: "Undo", keys: "mod+z" },
  Command { id: :redo, label: "Redo", keys: "mod+shift+z" },
]

var listener = shortcuts.Listener()

pub fn press_key(event: KeyEvent) {
  // On a Mac, the key that's marked Delete is Backspace.
  if event.key == "Backspace" and not event.in_text_field { return editor.remove_selected() }
  chosen = @listener.press(event, commands) else return
  match chosen {
    :undo => document.step_back()
    :redo => document.step_forward()
    :remove => editor.remove_selected()
    :escape => editor.escape()
  }
}
