// What the board draws over the layout, to show what can be picked up and what has been.
import ./drawing { Label, outline_path, path_through }
import ./editor
import ./rules/moves
import ./rules/outline { Outline }
import ./rules/plan { Piece, Plan }
import ./rules/vector { Vector }
import ./rules/words

// These are for the keyboard, and to give the pointer its shape. The editor works out for itself
// what a press is on.
pub view PieceHandles(plan: Plan) {
  for piece in plan.pieces() key words.name_of(piece) {
    tip = moves.position_of(plan, piece)
    points = plan.mounting(piece).map(it => [tip, it.head.joint, Vector.of(it.hole.center())])
      else [tip, tip, tip]
    <path
      class="handle"
      d={path_through(points)}
      tabindex="0"
      role="button"
      aria-label={words.name_of(piece)}
      on.focus={editor.focus_piece(piece)}
      on.keydown.enter.prevent={
        editor.focus_piece(piece)
        editor.focus_strip()
      }
    />
  }
}

pub view EdgeHandles(outline: Outline) {
  for index, edge in outline.edges() key index {
    <path
      class="handle edge"
      d={path_through([edge.from, edge.to])}
      tabindex="0"
      role="checkbox"
      aria-checked={outline.is_rough(index)}
      aria-label="Rough from {words.position(edge.from)} to {words.position(edge.to)}"
      on.keydown.space.prevent={editor.toggle_rough(index)}
    />
  }
}

pub view DatumHandles(outline: Outline) {
  for index, edge in outline.edges() key index {
    letter = outline.datum(index).map(datum => "Datum {datum.letter}") else "No datum"
    <path
      class="handle edge"
      d={path_through([edge.from, edge.to])}
      tabindex="0"
      role="button"
      aria-label="{letter} from {words.position(edge.from)} to {words.position(edge.to)}"
      on.keydown={press_on_edge(index, event)}
    />
  }
}

fn press_on_edge(edge: Size, event: KeyEvent) {
  if event.ctrl or event.meta or event.alt { return }
  match event.key {
    "a" | "A" => editor.mark_datum(edge, :a)
    "b" | "B" => editor.mark_datum(edge, :b)
    "Delete" | "Backspace" => editor.mark_datum(edge, none)
    " " | "Enter" => editor.mark_datum(edge, editor.letter)
    else => return
  }

  event.prevent_default()
}

// The whole part, a square at each corner, and the lengths of the edges beside the selected one.
pub view CornerHandles(outline: Outline) {
  <path
    class="whole-part"
    class.chosen={editor.is_part_selected}
    d={outline_path(outline)}
    tabindex="0"
    role="button"
    aria-label="Whole part"
    on.focus={editor.focus_part()}
    on.keydown.enter={editor.focus_part()}
  />
  for index, edge in outline.edges() key index {
    if editor.selected_corner == index
        or editor.selected_corner == (index + 1) % outline.edge_count() {
      <Label
        class="measure"
        at={(edge.from + edge.to) / 2.0 + outline.inward(index) * 7.0}
        words={words.figure(edge.length())}
      />
    }
    <rect
      class="corner"
      class.chosen={editor.selected_corner == index}
      x={edge.from.x - 2.0}
      y={edge.from.y - 2.0}
      width="4"
      height="4"
      tabindex="0"
      role="button"
      aria-label="Corner {index + 1}"
      on.focus={editor.focus_corner(index)}
      on.keydown.enter.prevent={
        editor.focus_corner(index)
        editor.focus_strip()
      }
    />
  }
}

// A ring round the piece's tip, and its distance from the corner where its edge starts.
pub view Selection(plan: Plan, piece: Piece) {
  if piece is :probe(index) and plan.probes.get(index) is some(probe) {
    room = probe.path(plan.outline)
    <path
      class="probe-room"
      d={path_through([room.spine.from, room.spine.to])}
      stroke-width={2.0 * room.radius}
    />
  }

  tip = moves.position_of(plan, piece)

  <circle class="selection" cx={tip.x} cy={tip.y} r="6.5"/>
  if plan.spot_of(piece) is some(spot) {
    (corner, inward) = (plan.outline.edge(spot.edge).from, plan.outline.inward(spot.edge))
    <path
      class="dimension"
      d={path_through([
        corner + inward * 3.0,
        corner + inward * 5.0,
        tip + inward * 5.0,
        tip + inward * 3.0,
      ])}
    />
    <Label class="measure" at={(corner + tip) / 2.0 + inward * 10.0} words="{spot.along}"/>
  }
}
