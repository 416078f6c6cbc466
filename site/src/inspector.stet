// The strip under the plate, which has the selected piece's settings or else a hint.
import icons { Icon }
import ./document
import ./editor
import ./rules/hardware { Clamp, Head }
import ./rules/moves
import ./rules/plan { Piece }
import ./rules/plate { Hole, Point }
import ./rules/vector { Vector }
import ./rules/words

pub view Inspector() {
  <div class="inspector">
    if editor.selected is some(piece) {
      <PieceFields piece={piece} key={words.name_of(piece)}/>
    } else {
      <p class="hint">"Drag a stop, the clamp or a point along the part's edges."</p>
    }
    <p class="complaint" role="alert">{editor.complaint}</p>
  </div>
}

view PieceFields(piece: Piece) {
  if not document.layout.pieces().has(piece) { return }

  at = moves.position_of(document.layout, piece)

  <h2>{words.name_of(piece)} <small>" at {words.position(at)}"</small></h2>
  if document.layout.spot_of(piece) is some(spot) {
    <label class="setting">
      "From corner (mm)"
      <input
        inputmode="numeric"
        value={spot.along}
        on.change={editor.apply(layout => moves.slid_to(layout, piece, value))}
      />
    </label>
  } else {
    <PointFields
      at={at.snapped()}
      on.move={editor.apply(layout => moves.with_bore_at(layout, piece, Vector.of(value)))}
    />
  }
  if piece == :clamp and document.layout.clamp is some(clamp) { <LeanField clamp={clamp}/> }
  if document.layout.mounting(piece) is some((head, hole)) {
    <HoleField piece={piece} head={head} hole={hole}/>
  }
  <button class="ghost small remove" on.click={editor.remove_selected()}>
    <Icon name={icons.trash_2}/>"Remove"
  </button>
}

view PointFields(at: Point, on.move: Point) {
  <label class="setting">
    "X" <input inputmode="numeric" value={at.x} on.change={on.move(Point { ..at, x: value })}/>
  </label>
  <label class="setting">
    "Y" <input inputmode="numeric" value={at.y} on.change={on.move(Point { ..at, y: value })}/>
  </label>
}

view LeanField(clamp: Clamp) {
  <label class="setting">
    "Lean"
    <input
      type="range"
      min="-45"
      max="45"
      value={clamp.lean}
      on.input={editor.preview(layout => layout.with_clamp(clamp.spot, value))}
      on.change={document.keep_trial()}
      on.pointerup={document.keep_trial()}
    />
  </label>
  <output>"{words.figure(F64(clamp.lean))}°"</output>
}

view HoleField(piece: Piece, head: Head, hole: Hole) {
  live free = document.layout.holes_for(piece, head)

  fn bolt_to(name: Str) {
    chosen = @free.first_where(other => other.name() == name) else return
    editor.apply(layout => layout.with_hole(piece, chosen))
  }

  <label class="setting">
    "Hole"
    <select value={hole.name()} on.change={bolt_to(value)}>
      for other in @free key other.name() { <option value={other.name()}>{other.name()}</option> }
    </select>
  </label>
}
