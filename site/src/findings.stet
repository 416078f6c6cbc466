// What the rules say about the layout, and which of those findings the board is showing.
import ./document
import ./editor
import ./rules/dirt
import ./rules/loads
import ./rules/plan { Piece }
import ./rules/review
import ./rules/suggest
import ./rules/vector { Segment }
import ./rules/words

pub table Topic | label: Str {
  hold          | "Hold"
  dirt          | "Dirt"
  suggest       | "Suggestions"
}

pub var topic = Topic.hold

pub live verdict = words.verdict(document.layout)
pub live is_too_close = review.is_too_close(document.layout)
pub live is_off_datums = review.is_off_datums(document.layout)
pub live escapes = review.escapes(document.layout)
pub live cautions = document.shown.cautions()
pub live shares = loads.shares(document.layout)
pub live nudges = dirt.nudges(review.stop_pushes(document.layout))

// The piece whose good places are shown in green.
pub live guided: Piece? = match (editor.selected, editor.tool) {
  _ if editor.is_part_still or @topic != :hold => none
  (_, :stop) if editor.settled_layout.stops.size < 3 => :stop(editor.settled_layout.stops.size)
  (some(:probe(_)), _) => none
  (some(piece), _) => piece
  (none, :clamp) => :clamp
  (none, :move) if not @escapes.is_empty() and document.layout.clamp is not none => :clamp
  else => none
}

pub live good_stretches: List<Segment> =
  @guided.map(piece => suggest.good_stretches(editor.settled_layout, piece)) else []

var chosen_escape = 0
pub var is_paused = false

// The chosen one may have gone since, and then the first is shown.
pub live escape_index = if @chosen_escape < @escapes.size { @chosen_escape } else { 0 }
pub live shown_escape = @escapes.get(@escape_index)

pub fn show_escape(index: Size) {
  @chosen_escape = index
  @is_paused = false
  editor.let_part_move()
}

pub fn toggle_pause() { @is_paused = not @is_paused }

pub var dirty_stop: Size = 0
pub live shown_nudge = if @topic == :dirt { @nudges.get(@dirty_stop) } else { none }

pub fn show_speck(stop: Size) {
  @dirty_stop = stop
  editor.let_part_move()
}

pub fn show_topic(next: Topic) {
  @topic = next
  editor.let_part_move()
}
