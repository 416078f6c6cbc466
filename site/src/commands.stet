// What the top bar's buttons and the keyboard's shortcuts do.
import widgets/shortcuts { Command }
import ./document
import ./editor { Tool }
import ./rules/job { Job }
import ./sketch

pub type Action = use(Tool) | undo | redo | remove | escape | print

pub const commands: List<Command<Action>> = [
  Command { id: :use(:move), label: "Move pieces", keys: "v" },
  Command { id: :use(:outline), label: "Change the outline", keys: "o" },
  Command { id: :use(:rough), label: "Mark rough edges", keys: "r" },
  Command { id: :use(:datum), label: "Mark datum edges", keys: "d" },
  Command { id: :use(:measure), label: "Add points to measure", keys: "m" },
  Command { id: :use(:stop), label: "Place stops", keys: "s" },
  Command { id: :use(:clamp), label: "Place the clamp", keys: "c" },
  Command { id: :remove, label: "Remove what's selected", keys: "delete" },
  Command { id: :escape, label: "Cancel", keys: "escape" },
  Command { id: :undo, label: "Undo", keys: "mod+z" },
  Command { id: :redo, label: "Redo", keys: "mod+shift+z" },
  Command { id: :print, label: "Open the setup sheet", keys: "mod+p" },
]

pub var shows_sheet = false

pub fn close_sheet() { @shows_sheet = false }

var listener = shortcuts.Listener()

pub fn press_key(event: KeyEvent) {
  // On a Mac, the key that's marked Delete is Backspace.
  if event.key == "Backspace" and not event.in_text_field { return run(:remove) }
  run(@listener.press(event, commands) else return)
}

pub live can_undo = if sketch.is_open { not sketch.corners.is_empty() } else { document.can_undo }
pub live can_redo = not sketch.is_open and document.can_redo

pub fn run(chosen: Action) {
  if sketch.is_open { return run_on_sketch(chosen) }
  match chosen {
    :use(tool) => {
      editor.use_tool(tool)
      if tool.adds is not none or tool == :datum { editor.focus_strip() }
    }
    :undo => document.step_back()
    :redo => document.step_forward()
    :remove => editor.remove_selected()
    :escape => editor.escape()
    :print => @shows_sheet = true
  }
}

// A sketch that's canceled can't be brought back, so Escape only closes one that has nothing in it.
fn run_on_sketch(chosen: Action) {
  match chosen {
    :undo | :remove => sketch.take_back()
    :escape if sketch.corners.is_empty() => sketch.abandon()
    else => {}
  }
}

// Puts another job on the plate, as a step that can be undone.
pub fn open(job: Job) {
  sketch.set_aside()
  editor.use_tool(:move)
  document.switch_to(job)
}
