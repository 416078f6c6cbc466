// What the rules say about the layout, and which of those findings the board is showing.
import ./document
import ./editor
import ./rules/review
import ./rules/words

pub live verdict = words.verdict(document.layout)
pub live escapes = review.escapes(document.layout)
pub live cautions = review.cautions(document.layout)
pub live shares = review.shares(document.layout)

var chosen_escape = 0
pub var is_paused = false

// The chosen one may have gone since, and then the first is shown.
pub live escape_index = if @chosen_escape < @escapes.size { @chosen_escape } else { 0 }
pub live shown_escape = @escapes.get(@escape_index)

pub fn show_escape(index: Size) {
  @chosen_escape = index
  @is_paused = false
  editor.let_part_move()
}

pub fn toggle_pause() { @is_paused = not @is_paused }
