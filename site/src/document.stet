// The job that's being worked on, which is saved in the browser after every change.
import storage
import extra/undo
import widgets/toasts
import ./rules/job { Example, Job }
import ./rules/plan { Piece, Plan }

// This goes up each time that a stop's number may come to mean another stop, so that an undo or a
// redo can tell when it has gone across such a change.
var numbering = 0

// The corner that the latest steps have all moved, and the layout before the first of them.
pub data CornerRun { corner: Size, start: Plan }

pub var corner_run: CornerRun? = none

data Version { job: Job, numbering: Int, corner_run: CornerRun? }

var history = undo.History<Version>.new(max_steps: 200)

// A layout that's shown during a drag, and isn't saved unless the drag is finished. Any other
// change throws it away.
var trial: Plan? = none

// The pieces that the suggestions leave where they are. They're no part of the job, or of a step.
pub var ticked = List<Piece>()

live saved = storage.slot("job", Example.bracket.job(), on.outside_change: start_again())
live shelf = storage.slot("earlier", List<Job>())

pub live current = @saved.value
pub live layout = @trial else @current.plan
pub live shown = Job { ..@current, plan: @layout }
pub live earlier_jobs = @shelf.value.filter(other => other != @current)
pub live is_trying = @trial is not none
pub live can_undo = @history.can_undo()
pub live can_redo = @history.can_redo()

task tell_if_unreadable {
  run while @saved.is_unreadable

  toasts.show(
    "The job that was saved in this browser couldn't be read, so this is an example.",
    kind: :error,
    duration: 0s,
  )
}

// Undo would erase what another tab has done, so the history starts again.
fn start_again() {
  @history.clear()
  @corner_run = none
  @trial = none
  let_stops_go()
}

pub fn set_tick(piece: Piece, is_ticked: Bool) {
  @ticked.retain(other => other != piece)
  if is_ticked { @ticked.push(piece) }
}

fn let_stops_go() {
  @ticked.retain(piece => piece is not :stop(_))
  @numbering += 1
}

fn present() -> Version {
  Version { job: @saved.value, numbering: @numbering, corner_run: @corner_run }
}

// Makes a change as one step that can be undone. It ends any run of moves that it isn't part of.
pub fn replace_with(next: Job, run: CornerRun? = none) {
  @trial = none
  if next == @saved.value { return }
  @history.record(present())
  @corner_run = run
  if next.plan.stops.size < @saved.value.plan.stops.size { let_stops_go() }
  @saved.set(next)
}

// Puts another job on the plate. Undo doesn't outlast the visit, so this one is kept as well.
pub fn switch_to(next: Job) {
  leaving = copy @saved.value
  @shelf.change(jobs => jobs = job.shelved(jobs, leaving))
  replace_with(next)
  let_stops_go()
}

pub fn replace_layout(next: Plan) { replace_with(Job { ..@saved.value, plan: next }) }

pub fn try_out(next: Plan) { @trial = next }
pub fn keep_trial() { replace_layout(@trial else return) }
pub fn drop_trial() { @trial = none }

pub fn step_back() {
  @trial = none
  var earlier = present()
  if @history.undo(edit earlier) { restore(earlier) }
}

pub fn step_forward() {
  @trial = none
  var later = present()
  if @history.redo(edit later) { restore(later) }
}

fn restore(version: Version) {
  stops = version.job.plan.stops.size
  loses_kept_stop = @ticked.any(piece => piece is :stop(index) and index >= stops)
  if loses_kept_stop or version.numbering != @numbering { let_stops_go() }
  @numbering = version.numbering
  @corner_run = version.corner_run
  @saved.set(version.job)
}
