// The strip under the plate, which has the selected piece's settings or else a hint.
import icons { Icon }
import unicode
import widgets/toasts
import ./document
import ./editor
import ./number_field { NumberField }
import ./rules/callout { Callout, Name, longest_name }
import ./rules/hardware { Clamp }
import ./rules/moves
import ./rules/outline { Datum }
import ./rules/placing
import ./rules/plan { Mounting, Piece }
import ./rules/plate { Point }
import ./rules/vector { Vector }
import ./rules/words
import ./sketch
import ./sketch_views { SketchControls }

pub view Inspector() {
  <div class="inspector">
    if sketch.is_open {
      <SketchControls/>
    } else if editor.selected is some(piece) {
      <PieceFields piece={piece} key={words.name_of(piece)}/>
    } else if editor.selected_corner is some(index) {
      <CornerFields index={index} key={index}/>
    } else if editor.is_part_selected {
      <h2>"Whole part"</h2>
      <p class="hint">"Drag it across the plate, or move it with the arrow keys."</p>
    } else {
      <Hint/>
    }
    <p class="complaint" role="alert">{editor.complaint}</p>
  </div>
}

view Hint() {
  layout = document.layout

  match editor.tool {
    :move => <p class="hint">
      "Drag the clamp (C), a stop (1 to 3) or a point to measure (P) along the part's edges."
    </p>
    :outline => <p class="hint">
      "Drag a corner, press an edge to add one, or drag the whole part across the plate."
    </p>
    :rough => <p class="hint">
      "Click an edge that's cast, torn or burred to mark it as rough, or again to clear it."
    </p>
    :datum => {
      <p class="hint">"Pick a letter, and click each edge that has it on the drawing."</p>
      <LetterChoice/>
    }
    :measure => {
      <p class="hint">"Click an edge to measure it there, or click inside the part for a bore."</p>
      <button class="small" on.click={editor.add(:probe, it => placing.added_anywhere(it, :probe))}>
        "Add on an edge"
      </button>
      <button class="small" on.click={editor.add(:probe, placing.with_bore_anywhere)}>
        "Add a bore"
      </button>
    }
    :stop if layout.stops.size == 3 => <p class="hint">
      "All three stops are placed. Drag one to move it."
    </p>
    :stop => {
      <p class="hint">"Click an edge to put stop {layout.stops.size + 1} against it."</p>
      <button class="small" on.click={editor.add(:stop, it => placing.added_anywhere(it, :stop))}>
        "Add a stop"
      </button>
    }
    :clamp if layout.clamp is not none => <p class="hint">
      "Click an edge to move the clamp there."
    </p>
    :clamp => {
      <p class="hint">"Click an edge across from the stops to put the clamp there."</p>
      <button class="small" on.click={editor.add(:clamp, it => placing.added_anywhere(it, :clamp))}>
        "Add the clamp"
      </button>
    }
  }
}

view LetterChoice() {
  <div class="segmented" role="group" aria-label="The letter to give an edge">
    for datum in Datum.all {
      <button
        class="small"
        aria-pressed={editor.letter == datum}
        on.click={editor.choose_letter(datum)}
      >
        "Datum {datum.letter}"
      </button>
    }
    <button
      class="small"
      aria-pressed={editor.letter is none}
      on.click={editor.choose_letter(none)}
    >
      "No letter"
    </button>
  </div>
}

view PieceFields(piece: Piece) {
  if not document.layout.pieces().has(piece) { return }

  at = moves.position_of(document.layout, piece)

  <h2>{words.name_of(piece)} <small>" at {words.position(at)}"</small></h2>
  if document.layout.spot_of(piece) is some(spot) {
    <NumberField
      field={:along}
      number={spot.along}
      on.accept={editor.apply(layout => moves.slid_to(layout, piece, value))}
    />
  } else {
    <PointFields
      at={at.snapped()}
      on.move={editor.apply(layout => moves.with_bore_at(layout, piece, Vector.of(value)))}
    />
  }
  if piece is :probe(index) { <CalloutFields index={index}/> }
  if piece == :clamp and document.layout.clamp is some(clamp) { <LeanField clamp={clamp}/> }
  if document.layout.mounting(piece) is some(mounting) { <HoleField mounting={mounting}/> }
  <RemoveButton/>
}

view CalloutFields(index: Size) {
  fn change(revised: fn(Callout) -> Callout) {
    editor.apply(layout => layout.with_callout(index, revised(layout.callouts[index])))
  }

  fn rename(text: Str) {
    name = Name.of(unicode.trim(text))
      else return toasts.show("A name can have up to {longest_name} characters.", kind: :error)
    change(it => Callout { ..it, name })
  }

  callout = document.layout.callouts.get(index) else return

  <label class="setting point-name">
    "Name"
    <input maxlength={longest_name} value={callout.name} on.change={rename(value)}/>
  </label>
  <NumberField
    field={:tolerance}
    number={callout.tolerance}
    on.accept={change(it => Callout { ..it, tolerance: value })}
    on.clear={change(it => Callout { ..it, tolerance: none })}
  />
}

view CornerFields(index: Size) {
  corner = document.layout.outline.corners.get(index) else return

  <h2>"Corner {index + 1}"</h2>
  <PointFields at={corner.at} on.move={editor.move_corner(index, value)}/>
  <button class="small" on.click={editor.split_after(index)}>"Split the next edge"</button>
  <RemoveButton/>
}

view RemoveButton() {
  <button class="ghost small remove" on.click={editor.remove_selected()}>
    <Icon name={icons.trash_2}/>"Remove"
  </button>
}

view PointFields(at: Point, on.move: Point) {
  <NumberField field={:x} number={at.x} on.accept={on.move(Point { ..at, x: value })}/>
  <NumberField field={:y} number={at.y} on.accept={on.move(Point { ..at, y: value })}/>
}

view LeanField(clamp: Clamp) {
  live best = placing.best_lean(document.layout, clamp.spot)

  fn aim() {
    lean = @best else return
    editor.apply(layout => layout.with_clamp(clamp.spot, lean))
  }

  <label class="setting">
    "Lean"
    <input
      type="range"
      min="-45"
      max="45"
      value={clamp.lean}
      on.input={editor.preview(layout => layout.with_clamp(clamp.spot, value))}
      on.change={document.keep_trial()}
      on.pointerup={document.keep_trial()}
    />
  </label>
  <output>"{words.figure(F64(clamp.lean))}°"</output>
  <button
    class="small"
    disabled={@best is none or @best == clamp.lean}
    data-tip="Lean it so as to press all three stops"
    on.click={aim()}
  >
    "Aim"
  </button>
}

view HoleField(mounting: Mounting) {
  live free = document.layout.holes_for(mounting.piece, mounting.head)

  fn bolt_to(name: Str) {
    chosen = @free.first_where(other => other.name() == name) else return
    editor.apply(layout => layout.with_hole(mounting.piece, chosen))
  }

  <label class="setting">
    "Hole"
    <select value={mounting.hole.name()} on.change={bolt_to(value)}>
      for other in @free key other.name() { <option value={other.name()}>{other.name()}</option> }
    </select>
  </label>
}
