// The job that's being worked on, which is saved in the browser after every change.
import storage
import extra/undo
import ./rules/job { Example, Job }

var history = undo.History<Job>.new(max_steps: 200)

// Undo would erase what another tab has done, so the history starts again.
live saved = storage.slot("job", Example.bracket.job(), on.outside_change: @history.clear())

pub live current = @saved.value
pub live layout = @current.plan
pub live can_undo = @history.can_undo()
pub live can_redo = @history.can_redo()

// Makes a change as one step that can be undone.
pub fn replace_with(next: Job) {
  if next == @saved.value { return }
  @history.record(@saved.value)
  @saved.set(next)
}

pub fn step_back() {
  var earlier = copy @saved.value
  if @history.undo(edit earlier) { @saved.set(earlier) }
}

pub fn step_forward() {
  var later = copy @saved.value
  if @history.redo(edit later) { @saved.set(later) }
}
