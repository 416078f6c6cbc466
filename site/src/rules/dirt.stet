// How far a speck of dirt on a stop shifts the measurements. A speck is tiny beside the part, so
// the shift is in proportion to it, and everything here is for a speck whose thickness is 1.
import ./hardware { Probe }
import ./loads
import ./outline { Outline }
import ./plan { Plan }
import ./review
import ./statics { StopPush }
import ./vector { Vector }

// How the whole part is displaced: it slides, and turns about the origin by an angle in radians.
pub data Nudge { slide: Vector, turn: F64 }

pub fn Nudge.at(self, point: Vector) -> Vector { @slide + point.left() * @turn }
pub fn Nudge.scaled(self, by: F64) -> Nudge { Nudge { slide: @slide * by, turn: @turn * by } }

// A speck holds the part off its own stop, while the clamp keeps it against the other two. There's
// a nudge for each stop, or none at all if they don't locate the part.
pub fn nudges(stops: [StopPush]) -> List<Nudge> {
  claim never panics

  if not statics.locates(stops) { return [] }
  List.filled_by(3, index => {
    motion = statics.lift(stops, index)
    gap = loads.speed_along(stops[index], motion)
    Nudge {
      slide: Vector { x: F64(motion.x), y: F64(motion.y) } / gap,
      turn: F64(motion.turn) / gap,
    }
  })
}

// Where a point is measured. On an edge, the probe only sees movement along `outward`.
pub data Gauge { at: Vector, outward: Vector? = none }

pub fn Gauge.of(probe: Probe, outline: Outline) -> Gauge {
  match probe {
    :on_edge(spot) => Gauge { at: outline.position(spot), outward: -outline.inward(spot.edge) }
    :bore(center) => Gauge { at: Vector.of(center) }
  }
}

// The part of a nudge that the probe sees.
pub fn Gauge.shift(self, nudge: Nudge) -> Vector {
  moved = nudge.at(@at)
  outward = @outward else return moved
  outward * moved.dot(outward)
}

// For an edge this is positive if it moves outward, and for a bore it's how far its center moves.
pub fn Gauge.reading(self, nudge: Nudge) -> F64 {
  moved = nudge.at(@at)
  @outward.map(outward => moved.dot(outward)) else moved.length()
}

// The largest shift that specks on any one, two or all three of the stops can cause together.
pub fn Gauge.worst(self, nudges: [Nudge]) -> F64 {
  (a, b, c) = (@shift(nudges[0]), @shift(nudges[1]), @shift(nudges[2]))
  var worst = 0.0
  for total in [a, b, c, a + b, a + c, b + c, a + b + c] { worst = max(worst, total.dot(total)) }
  worst.sqrt()
}

// What a speck on each stop does to one measurement.
pub data Effect { readings: List<F64>, worst: F64 }

// There's one for each point to measure, or none at all if the stops don't locate the part.
pub fn effects(plan: Plan) -> List<Effect> {
  each_stop = nudges(review.stop_pushes(plan))
  if each_stop.is_empty() { return [] }
  plan.probes.map(probe => {
    gauge = Gauge.of(probe, plan.outline)
    Effect { readings: each_stop.map(nudge => gauge.reading(nudge)), worst: gauge.worst(each_stop) }
  })
}

// The largest shift of any measurement. It's none if there are no figures.
pub fn worst_gain(plan: Plan) -> F64? { effects(plan).map(effect => effect.worst).max() }
