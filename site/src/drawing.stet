// The pictures of the plate and what's on it, which the board, the suggestions and the setup sheet
// share. They're drawn in millimeters with y pointing up, so they go inside an `Upright`.
import ./rules/hardware { Head, Probe }
import ./rules/labels { Flag }
import ./rules/outline { Outline }
import ./rules/plan { Piece, Plan }
import ./rules/plate { Hole }
import ./rules/vector { Segment, Vector }

// The picture has a margin round the plate, for the names of its rows and columns.
pub const margin = 12.0
pub const width = F64(plate.width) + 2.0 * margin
pub const height = F64(plate.height) + 2.0 * margin
pub const whole_plate: Text = "{-margin} {-margin} {width} {height}"

// A view box round just the part and its bolts.
pub fn close_up(plan: Plan) -> Text {
  bounds = plan.outline.bounds()
  bolts = plan.mountings().map(mounting => Vector.of(mounting.hole.center()))
  box = Segment.around(bolts + [bounds.from, bounds.to])
  size = box.to - box.from + 2.0 * margin
  "{box.from.x - margin} {F64(plate.height) - box.to.y - margin} {size.x} {size.y}"
}

pub fn coordinates(point: Vector) -> Text { "{point.x.round_to(2)} {point.y.round_to(2)}" }
pub fn path_through(points: [Vector]) -> Text { "M " + points.map(coordinates).join(" L ") }

pub fn outline_path(outline: Outline) -> Text {
  path_through(outline.edges().map(edge => edge.from)) + " Z"
}

// Puts the origin at a point, with the x axis along a direction.
pub fn placed(at: Vector, toward: Vector) -> Text {
  "translate({coordinates(at)}) rotate({toward.degrees().round_to(2)})"
}

pub view Upright(children: view()) {
  <g transform="translate(0 {plate.height}) scale(1 -1)">children()</g>
}

// Text has to be turned over again, or it would be drawn upside down.
pub view Label(at: Vector, words: Str, ...text) {
  <text class="tag" transform="translate({coordinates(at)}) scale(1 -1)" ...>{words}</text>
}

pub view Plate() {
  <rect class="plate" width={plate.width} height={plate.height} rx="5"/>
  for hole in plate.holes key hole.name() {
    <circle class="hole" cx={hole.center().x} cy={hole.center().y} r="2.4"/>
  }
  for column in 0..plate.columns {
    <Label
      class="ruler"
      at={Vector { x: F64(Hole { column, row: 0 }.center().x), y: -6.0 }}
      words={plate.column_letter(column)}
    />
  }
  for row in 0..plate.rows {
    <Label
      class="ruler"
      at={Vector { x: -6.0, y: F64(Hole { column: 0, row }.center().y) }}
      words="{row + 1}"
    />
  }
}

// The part, with its rough edges, its datums and the bores that are cut through it.
pub view Part(plan: Plan) {
  <path class="part" d={outline_path(plan.outline) + plan.probes.map(bore_path).join("")}/>
  for index, edge in plan.outline.rough_edges() key index {
    <path class="rough" d={zigzag(edge)}/>
  }
  for flag in labels.flags(plan) key flag.edge {
    <DatumMark flag={flag} edge={plan.outline.edge(flag.edge)}/>
  }
}

view DatumMark(flag: Flag, edge: Segment) {
  inset = edge.direction().left() * 0.9

  <g class="datum">
    <path class="stripe" d={path_through([edge.from + inset, edge.to + inset])}/>
    <path
      class="leader"
      transform={placed(flag.foot, flag.at - flag.foot)}
      d="M 0 -1.6 L 2.6 0 H {flag.foot.distance_to(flag.at).round_to(2)} H 2.6 L 0 1.6 Z"
    />
    <rect x={(flag.at.x - 3.5).round_to(2)} y={(flag.at.y - 3.5).round_to(2)} width="7" height="7"/>
    <Label class="letter" at={flag.at} words={flag.datum.letter}/>
  </g>
}

// The probe goes to the same places whatever the part does, so these never move with it.
pub view Points(plan: Plan) {
  places = labels.points(plan)

  for index, probe in plan.probes key index {
    <ProbeMark probe={probe} outline={plan.outline} name="P{index + 1}" label_at={places[index]}/>
  }
}

fn bore_path(probe: Probe) -> Text {
  :bore(center) = probe else return ""
  r = hardware.bore_radius
  " M {F64(center.x) - r} {center.y} a {r} {r} 0 1 0 {2.0 * r} 0 a {r} {r} 0 1 0 {-2.0 * r} 0"
}

fn zigzag(edge: Segment) -> Text {
  teeth = (edge.length() / 4.0).to_int_clamped(1, 100)
  inward = edge.direction().left()
  path_through(List.filled_by(2 * teeth + 1, i => {
    edge.at(edge.length() * F64(i) / F64(2 * teeth)) + inward * (if i % 2 == 0 { 0.0 } else { 2.4 })
  }))
}

view ProbeMark(probe: Probe, outline: Outline, name: Str, label_at: Vector) {
  at = probe.position(outline)

  <g class="probe">
    // A label that the arrows have pushed far off could be taken for another point's.
    if at.distance_to(label_at) > 12.0 {
      <path class="pointer" d={path_through([at, label_at + (at - label_at).unit() * 3.5])}/>
    }
    match probe {
      :on_edge(spot) => <g transform={placed(at, outline.inward(spot.edge))}>
        <path class="stylus" d="M -15 0 H -2"/>
        <circle class="ruby" cx="-2" r="2"/>
      </g>
      :bore(_) => <circle class="ruby" cx={at.x} cy={at.y} r="2"/>
    }
    <Label class="on-part" at={label_at} words={name}/>
  </g>
}

// The stops and the clamp.
pub view Fixture(plan: Plan) {
  for index, stop in plan.stops key index {
    head = stop.head(plan.outline)
    <g class="piece stop-{index + 1}">
      <Arm head={head} hole={stop.hole} mark="{index + 1}"/>
      <circle class="pin" cx={head.joint.x} cy={head.joint.y} r={hardware.pin_radius}/>
    </g>
  }
  if plan.clamp is some(clamp) {
    head = clamp.head(plan.outline)
    <g class="piece clamp">
      <Arm head={head} hole={clamp.hole} mark="C"/>
      <g transform={placed(head.tip, head.aim)}>
        <path class="rod" d="M -8 0 H -2"/>
        <circle class="pin" cx="-2" r="2"/>
        <rect class="barrel" x="-26" y="-4.5" width="20" height="9" rx="3.5"/>
        <path class="chevrons" d="M -20 -2.2 l 2.4 2.2 l -2.4 2.2 m 5.5 0 l 2.4 -2.2 l -2.4 -2.2"/>
      </g>
    </g>
  }
}

view Arm(head: Head, hole: Hole, mark: Str) {
  bolt = Vector.of(hole.center())

  <path class="arm" d={path_through([head.joint, bolt])}/>
  <path class="slot" d={path_through([head.joint, bolt])}/>
  <circle class="washer" cx={bolt.x} cy={bolt.y} r={hardware.washer_radius}/>
  <Label class="on-bolt" at={bolt} words={mark}/>
}

// An arrow whose point is at `to`.
pub view Arrow(from: Vector, to: Vector, ...g) {
  length = from.distance_to(to)
  <g class="arrow" transform={placed(to, to - from)} ...>
    <path class="shaft" d="M {-max(length, 3.0)} 0 H -2.5"/>
    <path class="barb" d="M 0 0 L -3.6 1.9 V -1.9 Z"/>
  </g>
}
