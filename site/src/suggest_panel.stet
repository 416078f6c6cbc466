// Layouts that the page has found for the part, to pick from.
import ./document
import ./drawing { Fixture, Part, Points, Upright }
import ./editor
import ./rules/dirt
import ./rules/job { Job }
import ./rules/kept { Kept }
import ./rules/loads
import ./rules/plan { Piece, Plan }
import ./rules/suggest
import ./rules/tolerance
import ./rules/words

// The search is slow, so it's given only what it depends on. It doesn't run again when a piece
// that isn't kept is moved or a suggestion is picked, or until a drag is over.
live kept = Kept.of(document.current.plan, document.ticked)
live speck = document.current.speck
live found = suggest.layouts(@kept, @speck)

pub view SuggestPanel() {
  <section>
    <p class="muted">
      "Each of these passes, and keeps its stops off rough edges and out of the probe's way."
    </p>
    for index, _ in document.current.plan.stops key index {
      <KeepBox piece={:stop(index)} name="stop {index + 1}"/>
    }
    if document.layout.clamp is not none { <KeepBox piece={:clamp} name="the clamp"/> }
    if dirt.worst_gain(document.layout) is some(gain) {
      <p class="present">
        "On the plate now: " <span class="gain">{worst_shift(gain)}</span>
        <HighestUsed layout={document.layout}/>
      </p>
    }
    for index, layout in @found key index { <Suggestion layout={layout} number={index + 1}/> }
    if @found.is_empty() {
      <p class="alert warning">{words.nothing_found_text(@kept)}</p>
    }
  </section>
}

view KeepBox(piece: Piece, name: Str) {
  <label class="keep">
    <input
      type="checkbox"
      checked={document.ticked.has(piece)}
      on.change={document.set_tick(piece, checked)}
    />
    "Keep {name} where it is"
  </label>
}

view Suggestion(layout: Plan, number: Int) {
  job = document.current
  amounts = loads.shares(layout).map(share => words.load_text(share * F64(job.force)))

  <button
    class="plain choice suggestion"
    aria-label="Use layout {number}"
    aria-pressed={layout == job.plan}
    on.click={editor.apply(_ => layout)}
  >
    <svg class="picture" viewBox={drawing.close_up(layout)} aria-hidden="true">
      <Upright><Fixture plan={layout}/><Part plan={layout}/><Points plan={layout}/></Upright>
    </svg>
    <span>
      <strong>"Layout {number}"</strong>
      <HighestUsed layout={layout}/>
      if dirt.worst_gain(layout) is some(gain) { <span class="gain">{worst_shift(gain)}</span> }
      <small>"Stops in {layout.stops.map(stop => stop.hole.name()).join(", ")}"</small>
      <small>"Loads of {amounts.join(", ")}"</small>
      if not Job { ..job, plan: layout }.cautions().is_empty() {
        <small class="warning">"It has a caution."</small>
      }
    </span>
  </button>
}

view HighestUsed(layout: Plan) {
  if tolerance.highest_used(layout, @speck) is some(percent) {
    <span class="used" class.over={tolerance.is_over(percent)}>"Highest Used {percent}%"</span>
  }
}

fn worst_shift(gain: F64) -> Text {
  "Worst shift {words.figure(gain * F64(document.current.speck), places: 1)} µm"
}
