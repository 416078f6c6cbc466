// The tool that's in hand, what's selected and what's being dragged, and the changes that those
// lead to.
import widgets/toasts
import ./document { CornerRun }
import ./pointer { Pointer }
import ./rules/job { Job }
import ./rules/moves
import ./rules/outline { Datum, Flaw }
import ./rules/placing { Kind, NoPlace }
import ./rules/plan { Misfit, Piece, Plan }
import ./rules/plate { Point }
import ./rules/reshaping
import ./rules/vector { Vector }
import ./rules/words

pub table Tool | label: Str | adds: Kind? {
  move         | "Move"     | none
  outline      | "Outline"  | none
  rough        | "Rough"    | none
  datum        | "Datum"    | none
  measure      | "Measure"  | :probe
  stop         | "Stop"     | :stop
  clamp        | "Clamp"    | :clamp
}

type Grip = piece(Piece) | corner(Size) | whole_part

// A press on an edge marks it at once, and then only waits for the release.
type Effect = move(Grip) | mark_edge

// Each move is worked out from the layout as it was at the press, so going back undoes it exactly.
data Drag { press: Pointer, effect: Effect, start: Plan, has_moved: Bool = false }

fn Drag.layout_at(self, pointer: Pointer) -> Plan {
  by = pointer.at - @press.at
  match @effect {
    :move(:piece(piece)) => moves.dragged(@start, piece, @press.at, pointer.at)
    :move(:corner(index)) => reshaping.with_corner_dragged(@start, index, by, pointer.slack / 2.0)
    :move(:whole_part) => reshaping.with_part_shifted(@start, by)
    :mark_edge => @start
  }
}

pub var tool = Tool.move
var chosen: Grip? = none
var drag: Drag? = none

// What the Datum tool gives an edge. With none, it clears the edge's letter.
pub var letter: Datum? = Datum.a

pub fn choose_letter(next: Datum?) { @letter = next }

// Why the latest change couldn't be made.
pub var complaint = ""

pub fn complain(text: Str) { @complaint = text }

task forget_complaint {
  run while not @complaint.is_empty()
  restart on @complaint

  await sleep(6s)
  @complaint = ""
}

// An undo may have taken away what was chosen.
pub live selected = document.layout.pieces().first_where(piece => @chosen == :piece(piece))

pub live selected_corner: Size? = match @chosen {
  some(:corner(index)) if index < document.layout.outline.edge_count() => index
  else => none
}

pub live is_part_selected = @chosen == :whole_part

// The layout as it was when the drag began, if there is one.
pub live settled_layout = if document.is_trying and @drag is some(held) {
  held.start
} else {
  document.layout
}

// The part keeps still for the tools that work on the part itself.
pub live is_part_still = @tool is :outline | :rough | :datum | :measure

pub fn let_part_move() {
  if @is_part_still { use_tool(:move) }
}

// A press gives the focus to whatever handle is under it, which mustn't change what it picked up.
pub fn focus_piece(piece: Piece) {
  if @drag is none { select(:piece(piece)) }
}

pub fn focus_corner(index: Size) {
  if @drag is none { select(:corner(index)) }
}

pub fn focus_part() {
  if @drag is none { select(:whole_part) }
}

// Tab selects each piece or corner that it passes, so the keys need a direct way to the strip under
// the plate.
pub fn focus_strip() {
  Window.focus_match(".inspector :is(input, select, button)", 0)
}

fn select(grip: Grip?) {
  @chosen = grip
  @complaint = ""
}

pub fn use_tool(next: Tool) {
  cancel_drag()
  select(none)
  @tool = next
}

// The layout that a change leads to, or none if it can't be made.
fn attempt(change: fn() -> Plan fails Misfit | Flaw | NoPlace) -> Plan? {
  @complaint = ""
  change() catch problem {
    @complaint = match problem {
      Misfit(misfit) => words.misfit_text(misfit)
      Flaw(flaw) => words.flaw_text(flaw)
      NoPlace(reason) => words.no_place_text(reason)
    }

    none
  }
}

// Makes a change as one step. It returns false, and complains, if the change can't be made.
pub fn apply(change: fn(Plan) -> Plan fails Misfit | Flaw | NoPlace) -> ignorable Bool {
  start = document.current.plan
  document.replace_layout(attempt(() => change(start)) else return false)
  true
}

// Shows a change without saving it, as while a slider is held.
pub fn preview(change: fn(Plan) -> Plan fails Misfit | Flaw) {
  start = document.current.plan
  @drag = none
  document.try_out(attempt(() => change(start)) else return)
}

// Returns false if there's nothing there, and then the press is free to pan the plate.
pub fn press(pointer: Pointer) -> Bool {
  cancel_drag()
  select(none)
  match @tool {
    :outline => press_outline(document.layout, pointer)
    :rough | :datum => press_edge(document.layout, pointer)
    else => press_piece(document.layout, pointer)
  }
}

fn press_outline(layout: Plan, pointer: Pointer) -> Bool {
  edge = layout.outline.nearest_edge(pointer.at)
  if reshaping.corner_at(layout.outline, pointer.at, 2.0 * pointer.slack) is some(index) {
    pick_up(:corner(index), layout, pointer)
  } else if layout.outline.distance_to(pointer.at) <= pointer.slack {
    split = attempt(() => reshaping.with_corner_added(layout, edge, pointer.at)) else return true
    pick_up(:corner(edge + 1), split, pointer)
  } else if layout.outline.contains(pointer.at) {
    pick_up(:whole_part, layout, pointer)
  }

  @drag is not none
}

fn press_edge(layout: Plan, pointer: Pointer) -> Bool {
  if layout.outline.distance_to(pointer.at) > 3.0 * pointer.slack { return false }
  edge = layout.outline.nearest_edge(pointer.at)
  marked = attempt(() => if @tool == :rough {
    layout.with_rough_toggled(edge)
  } else {
    layout.with_datum(edge, @letter)
  }) else return true

  begin_drag(:mark_edge, marked, pointer)
  true
}

fn press_piece(layout: Plan, pointer: Pointer) -> Bool {
  // While pieces are being added, a near miss adds one beside the last.
  slack = if @tool == :move { pointer.slack } else { 0.0 }
  if moves.piece_at(layout, pointer.at, slack) is some(piece) {
    pick_up(:piece(piece), layout, pointer)
    return true
  }

  kind = @tool.adds else return false
  if not placing.is_near_part(layout, pointer.at) { return false }
  added = attempt(() => placing.added_at(layout, kind, pointer.at)) else return true
  pick_up(:piece(placing.next_piece(layout, kind)), added, pointer)
  true
}

fn pick_up(grip: Grip, layout: Plan, pointer: Pointer) {
  @chosen = grip
  begin_drag(:move(grip), layout, pointer)
}

fn begin_drag(effect: Effect, layout: Plan, pointer: Pointer) {
  @drag = Drag { press: pointer, effect, start: layout }
  document.try_out(layout)
}

pub fn toggle_rough(edge: Size) { apply(layout => layout.with_rough_toggled(edge)) }

pub fn mark_datum(edge: Size, datum: Datum?) { apply(layout => layout.with_datum(edge, datum)) }

// Adds a piece without a pointer, and gives it the focus so that the arrow keys can move it.
pub fn add(kind: Kind, change: fn(Plan) -> Plan fails Misfit | Flaw | NoPlace) {
  piece = placing.next_piece(document.current.plan, kind)
  if not apply(change) { return }
  @chosen = :piece(piece)
  put_down_finished_tool()
  Window.focus("board")
}

// There's nothing more for the tool to add after the third stop, or the one clamp.
fn put_down_finished_tool() {
  layout = document.layout
  if (@tool == :stop and layout.stops.size == 3) or (@tool == :clamp and layout.clamp is not none) {
    @tool = :move
  }
}

pub fn move_to(pointer: Pointer) {
  edit held = @drag else return
  if held.press.id != pointer.id or not document.is_trying { return }

  // A click that wobbles shouldn't move anything.
  if pointer.at.distance_to(held.press.at) > pointer.slack / 2.0 { held.has_moved = true }
  if not held.has_moved { return }
  moving = copy held
  document.try_out(attempt(() => moving.layout_at(pointer)) else return)
}

pub fn release(id: Int) {
  if @drag?.press.id != id { return }
  @drag = none
  document.keep_trial()
  put_down_finished_tool()
}

pub fn cancel_drag() {
  @drag = none
  document.drop_trial()
}

pub fn escape() {
  if document.is_trying { cancel_drag() } else { use_tool(:move) }
}

pub fn step_selected(step: Vector) {
  cancel_drag()
  if @selected is some(piece) { apply(layout => moves.stepped(layout, piece, step)) }
  if @selected_corner is some(index) {
    move_corner(index, (Vector.of(document.layout.outline.corners[index].at) + step).snapped())
  }

  if @is_part_selected { apply(layout => reshaping.with_part_shifted(layout, step)) }
}

// The pieces are rounded to their new edges, and that would add up over many moves. So as in a
// drag, each is worked out from the layout as it was before this corner began to move.
pub fn move_corner(index: Size, to: Point) {
  run = if document.corner_run is some(it) and it.corner == index {
    it
  } else {
    CornerRun { corner: index, start: document.current.plan }
  }

  moved = attempt(() => reshaping.with_corner_at(run.start, index, to)) else return
  document.replace_with(Job { ..document.current, plan: moved }, run: run)
}

pub fn remove_selected() {
  cancel_drag()
  if @selected is some(piece) {
    if apply(layout => layout.without(piece)) { select(none) }
  } else if @selected_corner is some(index) {
    remove_corner(index)
  } else if @complaint.is_empty() {
    // The whole part can't be removed, so it's only let go, and not while a refusal is showing.
    select(none)
  }
}

fn remove_corner(index: Size) {
  lost = document.layout.outline.letters_lost_with(index)
  if not apply(layout => reshaping.without_corner(layout, index)) { return }
  select(none)
  if not lost.is_empty() { toasts.show(words.dropped_text(lost)) }
}

// This is how a corner is added without a pointer.
pub fn split_after(index: Size) {
  edge = document.layout.outline.edge(index)
  if apply(layout => reshaping.with_corner_added(layout, index, (edge.from + edge.to) / 2.0)) {
    select(:corner(index + 1))
  }
}
