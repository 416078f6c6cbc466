// What the board, the strip under it and the side column show while a new part is being drawn.
import ./drawing { Label, path_through }
import ./editor
import ./number_field { Field }
import ./rules/plate { Point }
import ./rules/vector { Vector }
import ./rules/words
import ./sketch

pub view SketchLines() {
  points = sketch.corners.map(Vector.of)

  if not points.is_empty() { <path class="sketch" d={path_through(points)}/> }
  for index, point in points key index {
    <circle
      class="sketch-corner"
      class.first={index == 0}
      cx={point.x}
      cy={point.y}
      r={if index == 0 { 2.8 } else { 1.5 }}
    />
  }
  if sketch.cursor.map(Vector.of) is some(next) {
    if points.last() is some(last) and last != next {
      <path class="sketch next" d={path_through([last, next])}/>
      <Label
        class="on-plate"
        at={(last + next) / 2.0}
        words="{words.figure(last.distance_to(next))} mm"
      />
    }
    <circle class="selection" cx={next.x} cy={next.y} r="2"/>
    <Label class="on-plate" at={next + Vector { y: 7.0 }} words={words.position(next)}/>
  }
}

pub view SketchControls() {
  var x = ""
  var y = ""

  // What's refused stays in its field, to be corrected.
  fn explain_refusals() {
    refused = [(Field.x, @x), (Field.y, @y)].filter(
      ((field, text)) => not text.is_blank() and field.read(text) is none
    )
    editor.complain(refused.map(((field, _)) => field.refusal).join(" "))
  }

  fn add_typed() {
    explain_refusals()
    sketch.add(Point { x: Field.x.read(@x) else return, y: Field.y.read(@y) else return })
    (@x, @y) = ("", "")
    Window.focus("corner-x")
  }

  <form on.submit={add_typed()} on.change={explain_refusals()}>
    <label class="setting">"X" <input id="corner-x" inputmode="numeric" value={edit @x}/></label>
    <label class="setting">"Y" <input inputmode="numeric" value={edit @y}/></label>
    <button class="small" disabled={@x.is_blank() or @y.is_blank()}>"Add corner"</button>
  </form>
  <button class="ghost small remove" on.click={sketch.abandon()}>"Cancel"</button>
  <button class="primary small" disabled={sketch.corners.size < 3} on.click={sketch.finish()}>
    "Finish outline"
  </button>
}

pub view SketchGuide() {
  <section class="guide">
    <h2>"Draw the part's outline"</h2>
    <ol>
      <li>
        "Click each corner in turn, or type its X and Y in millimeters from the plate's bottom left corner."
      </li>
      <li>"Leave a row or two of holes free all round, for the stops and the clamp."</li>
      <li>"Click the first corner again to finish. You can adjust any corner afterward."</li>
    </ol>
    <p class="muted" role="status">
      "{sketch.corners.size.with_noun("corner", "corners")} so far. Undo takes back the last."
    </p>
  </section>
}
