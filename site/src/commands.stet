// The keyboard's shortcuts.
import widgets/shortcuts { Command }
import ./document
import ./editor { Tool }

pub type Action = use(Tool) | undo | redo | remove | escape

pub const commands: List<Command<Action>> = [
  Command { id: :use(:move), label: "Move pieces", keys: "v" },
  Command { id: :use(:outline), label: "Change the outline", keys: "o" },
  Command { id: :use(:rough), label: "Mark rough edges", keys: "r" },
  Command { id: :use(:measure), label: "Add points to measure", keys: "m" },
  Command { id: :use(:stop), label: "Place stops", keys: "s" },
  Command { id: :use(:clamp), label: "Place the clamp", keys: "c" },
  Command { id: :remove, label: "Remove what's selected", keys: "delete" },
  Command { id: :escape, label: "Cancel", keys: "escape" },
  Command { id: :undo, label: "Undo", keys: "mod+z" },
  Command { id: :redo, label: "Redo", keys: "mod+shift+z" },
]

var listener = shortcuts.Listener()

pub fn press_key(event: KeyEvent) {
  // On a Mac, the key that's marked Delete is Backspace.
  if event.key == "Backspace" and not event.in_text_field { return editor.remove_selected() }
  chosen = @listener.press(event, commands) else return
  match chosen {
    :use(tool) => editor.use_tool(tool)
    :undo => document.step_back()
    :redo => document.step_forward()
    :remove => editor.remove_selected()
    :escape => editor.escape()
  }
}
