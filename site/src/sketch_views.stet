// What the board, the strip under it and the side column show while a new part is being drawn.
import ./drawing { Label, path_through }
import ./rules/plate { Point, X, Y }
import ./rules/vector { Vector }
import ./rules/words
import ./sketch

pub view SketchLines() {
  points = sketch.corners.map(Vector.of)

  if not points.is_empty() { <path class="sketch" d={path_through(points)}/> }
  for index, point in points key index {
    <circle
      class="sketch-corner"
      class.first={index == 0}
      cx={point.x}
      cy={point.y}
      r={if index == 0 { 2.8 } else { 1.5 }}
    />
  }
  if sketch.cursor.map(Vector.of) is some(next) {
    if points.last() is some(last) and last != next {
      <path class="sketch next" d={path_through([last, next])}/>
      <Label
        class="on-plate"
        at={(last + next) / 2.0}
        words="{words.figure(last.distance_to(next))} mm"
      />
    }
    <circle class="selection" cx={next.x} cy={next.y} r="2"/>
    <Label class="on-plate" at={next + Vector { y: 7.0 }} words={words.position(next)}/>
  }
}

pub view SketchControls() {
  var x: X? = none
  var y: Y? = none

  fn add_typed() {
    sketch.add(Point { x: @x else return, y: @y else return })
    (@x, @y) = (none, none)
    Window.focus("corner-x")
  }

  <form on.submit={add_typed()}>
    <label class="setting">"X" <input id="corner-x" inputmode="numeric" value={edit @x}/></label>
    <label class="setting">"Y" <input inputmode="numeric" value={edit @y}/></label>
    <button class="small" disabled={@x is none or @y is none}>"Add corner"</button>
  </form>
  <button class="ghost small remove" on.click={sketch.abandon()}>"Cancel"</button>
  <button class="primary small" disabled={sketch.corners.size < 3} on.click={sketch.finish()}>
    "Finish outline"
  </button>
}

pub view SketchGuide() {
  <section class="guide">
    <h2>"Draw the part's outline"</h2>
    <ol>
      <li>
        "Click each corner in turn, or type its X and Y in millimeters from the plate's bottom left corner."
      </li>
      <li>"Leave a row or two of holes free all round, for the stops and the clamp."</li>
      <li>"Click the first corner again to finish. You can adjust any corner afterward."</li>
    </ol>
    <p class="muted" role="status">
      "{sketch.corners.size.with_noun("corner", "corners")} so far. Undo takes back the last."
    </p>
  </section>
}
