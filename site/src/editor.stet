// The tool that's in hand, what's selected and what's being dragged, and the changes that those
// lead to.
import ./document
import ./rules/moves
import ./rules/outline { Flaw }
import ./rules/placing { Kind }
import ./rules/plan { Misfit, Piece, Plan }
import ./rules/vector { Vector }
import ./rules/words

pub table Tool | label: Str | adds: Kind? {
  move         | "Move"     | none
  rough        | "Rough"    | none
  measure      | "Measure"  | :probe
  stop         | "Stop"     | :stop
  clamp        | "Clamp"    | :clamp
}

// Where a pointer is on the plate. `slack` is how far it may miss something by, which is a few
// pixels however large the plate is drawn.
pub data Touch { id: Int, at: Vector, slack: F64 }

// Each move is worked out from the layout as it was at the press, so going back undoes it exactly.
data Drag { press: Touch, piece: Piece, start: Plan, has_moved: Bool = false }

pub var tool = Tool.move
var chosen: Piece? = none
var drag: Drag? = none

// Why the latest change couldn't be made.
pub var complaint = ""

task forget_complaint {
  run while not @complaint.is_empty()
  restart on @complaint

  await sleep(6s)
  @complaint = ""
}

// An undo may have taken away the piece that was chosen.
pub live selected = document.layout.pieces().first_where(piece => piece == @chosen)

// The part keeps still for the tools that work on the part itself.
pub live is_part_still = @tool is :rough | :measure

pub fn let_part_move() {
  if @is_part_still { use_tool(:move) }
}

pub fn select(piece: Piece?) {
  @chosen = piece
  @complaint = ""
}

pub fn use_tool(next: Tool) {
  cancel_drag()
  select(none)
  @tool = next
}

// The layout that a change leads to, or none if it can't be made.
fn attempt(change: fn() -> Plan fails Misfit | Flaw) -> Plan? {
  @complaint = ""
  change() catch problem {
    @complaint = match problem {
      Misfit(misfit) => words.misfit_text(misfit)
      Flaw(flaw) => words.flaw_text(flaw)
    }

    none
  }
}

pub fn apply(change: fn(Plan) -> Plan fails Misfit | Flaw) {
  start = document.current.plan
  document.replace_layout(attempt(() => change(start)) else return)
}

// Shows a change without saving it, as while a slider is held.
pub fn preview(change: fn(Plan) -> Plan fails Misfit | Flaw) {
  start = document.current.plan
  @drag = none
  document.try_out(attempt(() => change(start)) else return)
}

// Returns false if there's nothing there, and then the press is free to pan the plate.
pub fn press(touch: Touch) -> Bool {
  cancel_drag()
  select(none)
  layout = document.layout
  if @tool == :rough {
    if layout.outline.distance_to(touch.at) > 3.0 * touch.slack { return false }
    toggle_rough(layout.outline.nearest_edge(touch.at))
    return true
  }

  if moves.piece_at(layout, touch.at, if @tool == :move { touch.slack } else { 0.0 })
      is some(piece) {
    pick_up(piece, layout, touch)
    return true
  }

  kind = @tool.adds else return false
  if not placing.is_near_part(layout, touch.at) { return false }
  if attempt(() => placing.added_at(layout, kind, touch.at)) is some(added) {
    pick_up(placing.next_piece(layout, kind), added, touch)
  }

  true
}

fn pick_up(piece: Piece, layout: Plan, touch: Touch) {
  @chosen = piece
  @drag = Drag { press: touch, piece, start: layout }
  document.try_out(layout)
}

pub fn toggle_rough(edge: Size) { apply(layout => layout.with_rough_toggled(edge)) }

// Adds a piece without a pointer, and gives it the focus so that the arrow keys can move it.
pub fn add(kind: Kind, change: fn(Plan) -> Plan fails Misfit | Flaw) {
  piece = placing.next_piece(document.current.plan, kind)
  apply(change)
  if not @complaint.is_empty() { return }
  @chosen = piece
  put_down_finished_tool()
  Window.focus("board")
}

// There's nothing more for the tool to add after the third stop, or the one clamp.
fn put_down_finished_tool() {
  layout = document.layout
  if (@tool == :stop and layout.stops.size == 3) or (@tool == :clamp and layout.clamp is not none) {
    @tool = :move
  }
}

pub fn move_to(touch: Touch) {
  edit held = @drag else return
  if held.press.id != touch.id or not document.is_trying { return }

  // A click that wobbles shouldn't move anything.
  if touch.at.distance_to(held.press.at) > touch.slack / 2.0 { held.has_moved = true }
  if not held.has_moved { return }
  (start, piece, from) = (copy held.start, held.piece, held.press.at)
  document.try_out(attempt(() => moves.dragged(start, piece, from, touch.at)) else return)
}

pub fn release(id: Int) {
  if @drag?.press.id != id { return }
  @drag = none
  document.keep_trial()
  put_down_finished_tool()
}

pub fn cancel_drag() {
  @drag = none
  document.drop_trial()
}

pub fn escape() {
  if document.is_trying { cancel_drag() } else { use_tool(:move) }
}

pub fn step_selected(step: Vector) {
  cancel_drag()
  piece = @selected else return
  apply(layout => moves.stepped(layout, piece, step))
}

pub fn remove_selected() {
  cancel_drag()
  piece = @selected else return
  apply(layout => layout.without(piece))
  @chosen = none
}
