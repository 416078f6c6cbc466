// What's selected and what's being dragged, and the changes that those lead to.
import ./document
import ./rules/moves
import ./rules/outline { Flaw }
import ./rules/plan { Misfit, Piece, Plan }
import ./rules/vector { Vector }
import ./rules/words

// Where a pointer is on the plate. `slack` is how far it may miss something by, which is a few
// pixels however large the plate is drawn.
pub data Touch { id: Int, at: Vector, slack: F64 }

// Each move is worked out from the layout as it was at the press, so going back undoes it exactly.
data Drag { press: Touch, piece: Piece, start: Plan, has_moved: Bool = false }

var chosen: Piece? = none
var drag: Drag? = none

// Why the latest change couldn't be made.
pub var complaint = ""

// An undo may have taken away the piece that was chosen.
pub live selected = document.layout.pieces().first_where(piece => piece == @chosen)

pub fn select(piece: Piece?) {
  @chosen = piece
  @complaint = ""
}

// The layout that a change leads to, or none if it can't be made.
fn attempt(change: fn() -> Plan fails Misfit | Flaw) -> Plan? {
  @complaint = ""
  change() catch problem {
    @complaint = match problem {
      Misfit(misfit) => words.misfit_text(misfit)
      Flaw(flaw) => words.flaw_text(flaw)
    }

    none
  }
}

pub fn apply(change: fn(Plan) -> Plan fails Misfit | Flaw) {
  start = document.current.plan
  document.replace_layout(attempt(() => change(start)) else return)
}

// Shows a change without saving it, as while a slider is held.
pub fn preview(change: fn(Plan) -> Plan fails Misfit | Flaw) {
  start = document.current.plan
  @drag = none
  document.try_out(attempt(() => change(start)) else return)
}

// Returns false if there's nothing there, and then the press is free to pan the plate.
pub fn press(touch: Touch) -> Bool {
  cancel_drag()
  select(moves.piece_at(document.layout, touch.at, touch.slack))
  piece = @chosen else return false
  @drag = Drag { press: touch, piece, start: document.layout }
  document.try_out(document.layout)
  true
}

pub fn move_to(touch: Touch) {
  edit held = @drag else return
  if held.press.id != touch.id or not document.is_trying { return }

  // A click that wobbles shouldn't move anything.
  if touch.at.distance_to(held.press.at) > touch.slack / 2.0 { held.has_moved = true }
  if not held.has_moved { return }
  (start, piece, from) = (copy held.start, held.piece, held.press.at)
  document.try_out(attempt(() => moves.dragged(start, piece, from, touch.at)) else return)
}

pub fn release(id: Int) {
  if @drag?.press.id != id { return }
  @drag = none
  document.keep_trial()
}

pub fn cancel_drag() {
  @drag = none
  document.drop_trial()
}

pub fn escape() {
  if document.is_trying { cancel_drag() } else { select(none) }
}

pub fn step_selected(step: Vector) {
  cancel_drag()
  piece = @selected else return
  apply(layout => moves.stepped(layout, piece, step))
}

pub fn remove_selected() {
  cancel_drag()
  piece = @selected else return
  apply(layout => layout.without(piece))
  @chosen = none
}
