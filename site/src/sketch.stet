// The outline of a new part, while it's being drawn. The job isn't touched until it's finished.
import storage
import ./document
import ./editor
import ./pointer { Pointer }
import ./rules/job { Job }
import ./rules/outline { Corner, Flaw, Outline }
import ./rules/plan { Misfit, Plan }
import ./rules/plate { Point }
import ./rules/reshaping
import ./rules/vector { Vector }
import ./rules/words

// A pointer puts corners on a grid of this many millimeters. Typed ones can go anywhere.
const grid = 5.0

// The corners are kept in the browser until the outline is finished or canceled.
live saved = storage.slot("sketch", List<Point>())

pub live corners = @saved.value
pub var is_open = not @corners.is_empty()

// Where the next corner would go.
pub var cursor: Point? = none

// A corner is added when its press ends, so that a finger can slide it into place first.
var pressing: Int? = none

// It carries on from any corners that were set aside.
pub fn begin() {
  if @is_open { return }
  editor.use_tool(:move)
  (@is_open, @cursor, @pressing) = (true, none, none)
}

pub fn set_aside() {
  editor.complain("")
  @is_open = false
}

pub fn abandon() {
  set_aside()
  @saved.set([])
}

pub fn aim(pointer: Pointer) {
  // Near the first corner, the pointer is taken to mean that the outline is finished.
  if @corners.size >= 3 and Vector.of(@corners[0]).distance_to(pointer.at) <= 2.0 * pointer.slack {
    @cursor = @corners[0]
    return
  }

  guides = [@corners.last(), @corners.first()].filter_map(corner => corner)
  @cursor = reshaping.lined_up(pointer.at, guides, pointer.slack / 2.0, step: grid)
}

pub fn press(pointer: Pointer) {
  @pressing = pointer.id
  aim(pointer)
}

pub fn release(id: Int) {
  if @pressing != id { return }
  @pressing = none
  add(@cursor else return)
}

pub fn look_away() { (@cursor, @pressing) = (none, none) }

pub fn add(point: Point) {
  // The second half of a double click lands on the corner that the first half made.
  if point == @corners.last() { return }
  if point == @corners.first() { return finish() }
  longer = @corners + [point]
  flaw = outline.flaw_so_far(as_corners(longer))
  editor.complain(flaw.map(words.flaw_text) else "")
  if flaw is none { @saved.set(longer) }
}

pub fn take_back() {
  editor.complain("")
  @saved.change(corners => _ = corners.pop())
}

pub fn finish() {
  shape = Outline(as_corners(@corners)) catch Flaw(flaw) {
    return editor.complain(words.flaw_text(flaw))
  }

  bare = Plan(shape) catch Misfit(_) { panic("A part with nothing round it always fits.") }
  document.switch_to(Job { ..document.current, name: "New part", plan: bare })
  abandon()
  editor.use_tool(:stop)
}

fn as_corners(points: [Point]) -> List<Corner> { points.map(at => Corner { at }) }
