// Draws the part on the move, and the forces that decide whether it can.
import ./drawing { Arrow, Label, Part, outline_path, path_through }
import ./rules/dirt { Gauge, Nudge }
import ./rules/labels
import ./rules/movement { Movement }
import ./rules/outline { Outline }
import ./rules/plan { Plan }
import ./rules/plate
import ./rules/statics { Escape }
import ./rules/vector { Vector }
import ./rules/words

// How far the fastest corner goes when a free motion is played, in millimeters.
const travel = 9.0

// The sums only say how a motion starts, so even a small part is only turned a little.
const widest_turn = 0.12

// The most that a nudge may be scaled by, to stay within both of those.
fn largest_scale(nudge: Nudge, outline: Outline) -> F64 {
  fastest = outline.edges().map(edge => nudge.at(edge.from).length()).max() else 0.0
  min(travel / fastest, widest_turn / nudge.turn.abs())
}

fn nudge_for(escape: Escape, outline: Outline) -> Nudge {
  motion = escape.motion
  nudge = Nudge { slide: Vector { x: F64(motion.x), y: F64(motion.y) }, turn: F64(motion.turn) }
  nudge.scaled(largest_scale(nudge, outline))
}

// The part, with a dashed line where it should be. The style sheet moves it by the nudge.
pub view Displaced(plan: Plan, nudge: Nudge, ...g) {
  middle = plan.outline.middle()
  <path class="seat" d={outline_path(plan.outline)}/>
  <g
    class="displaced"
    style.transform-origin="{middle.x}px {middle.y}px"
    style.--across="{nudge.at(middle).x.round_to(2)}px"
    style.--up="{nudge.at(middle).y.round_to(2)}px"
    style.--turn="{nudge.turn.to_degrees().round_to(2)}deg"
    ...
  >
    <Part plan={plan}/>
  </g>
}

pub view Escaping(plan: Plan, escape: Escape, is_paused: Bool) {
  live nudge = nudge_for(escape, plan.outline)

  <Displaced
    plan={plan}
    nudge={@nudge}
    class={
      if is_paused {
        "paused"
      } else if words.goes_both_ways(escape) {
        "rocking"
      } else {
        "escaping"
      }
    }
  />
  for index, edge in plan.outline.edges() key index {
    // Corners that hardly move, or that crowd the one before, get no arrow.
    step = @nudge.at(edge.to) * 1.6
    if step.length() > 5.0 and edge.length() > 25.0 {
      <Arrow class="drift" from={edge.to} to={edge.to + step}/>
    }
  }
  if Movement.of(escape.motion) is :turn(pivot, _) {
    <Pivot plan={plan} at={pivot} lifted={escape.lifts}/>
  }
  if escape.lifts is some(index) and plan.stops.get(index) is some(stop) {
    tip = plan.outline.position(stop.spot)
    <circle class="gap" cx={tip.x} cy={tip.y} r="8"/>
  }
}

// The part turns about the point where the lines of the stops that it's still against meet.
view Pivot(plan: Plan, at: Vector, lifted: Size?) {
  for index, stop in plan.stops key index {
    if index != lifted {
      tip = plan.outline.position(stop.spot)
      end = tip + (at - tip).unit() * min(tip.distance_to(at), 400.0)
      <path class="sight-line stop-{index + 1}" d={path_through([tip, end])}/>
    }
  }
  <circle class="pivot" cx={at.x} cy={at.y} r="2.6"/>
}

pub view Forces(plan: Plan) {
  for index, arrow in labels.force_arrows(plan) key index {
    if index < 3 {
      <Arrow class="force stop-{index + 1}" from={arrow.from} to={arrow.to}/>
    } else {
      <Arrow class="force clamp" from={arrow.from} to={arrow.to}/>
    }
  }
}

// The part held off one stop by a speck, with an arrow for what the probe would see at each point.
pub view Speck(plan: Plan, stop: Size, nudge: Nudge, microns: Int) {
  // The speck is drawn 4 mm thick, unless that would throw the part too far.
  thickness = min(4.0, largest_scale(nudge, plan.outline))
  head = (plan.stops.get(stop) else return).head(plan.outline)
  center = head.tip + head.aim * (thickness / 2.0)

  <Displaced plan={plan} nudge={nudge.scaled(thickness)} class="settling" key={stop}/>
  <circle class="speck" cx={center.x} cy={center.y} r={max(thickness / 2.0, 1.0)}/>
  for index, probe in plan.probes key index {
    gauge = Gauge.of(probe, plan.outline)
    shift = gauge.shift(nudge) * (3.0 * thickness)
    if shift.length() > 0.5 {
      <Arrow
        class="reading"
        from={gauge.at}
        to={gauge.at + shift.unit() * max(shift.length(), 4.0)}
      />
    }
    at = within_plate(label_place(gauge, shift))
    <rect class="pill" x={at.x - 17.0} y={at.y - 3.8} width="34" height="7.6" rx="3.8"/>
    <Label
      class="reading"
      at={at}
      words="P{index + 1}: {words.shift_text(gauge.reading(nudge) * F64(microns), is_signed: probe is :on_edge(_))} µm"
    />
  }
}

// A figure that's beside a point near the rim would otherwise be cut off.
fn within_plate(at: Vector) -> Vector {
  Vector { x: at.x.clamp(6.0, F64(plate.width) - 6.0), y: at.y.clamp(0.0, F64(plate.height)) }
}

// A figure goes beyond the stylus of a point on an edge, and above a bore and its arrow.
fn label_place(gauge: Gauge, shift: Vector) -> Vector {
  outward = gauge.outward else return gauge.at + Vector { y: 11.0 + max(shift.y - 5.0, 0.0) }
  gauge.at + outward * (max(shift.dot(outward), 17.0) + 5.0 + 12.0 * outward.x.abs())
}
