// Whether a plan passes, what each stop carries, and what else the inspector should know about it.
import ./hardware { blocks, push_at, stop_push_at }
import ./plan { Piece, Plan }
import ./statics { Escape, Motion, Push, SmallMotion, StopPush }
import ./vector { Vector }

// These are shares of the clamp's force. Below the first, friction could keep the part from
// seating. Above the second, the stops are wedging it.
pub const lightest_share = 0.1
pub const heaviest_share = 3.0

pub fn stop_pushes(plan: Plan) -> List<StopPush> {
  claim never panics
  claim result.size == plan.stops.size
  claim every index, stop in plan.stops {
    hardware.is_square_push(result[index], plan.outline, stop.spot)
  }

  var pushes = List<StopPush>()
  for stop in plan.stops { pushes.push(stop_push_at(plan.outline, stop.spot)) }
  pushes
}

pub fn clamp_push(plan: Plan) -> Push? {
  claim never panics
  claim (result is none) == (plan.clamp is none)
  claim if plan.clamp is some(clamp) { result == push_at(plan.outline, clamp.spot, clamp.lean) }

  plan.clamp.map(clamp => push_at(plan.outline, clamp.spot, clamp.lean))
}

pub fn passes(plan: Plan) -> Bool {
  claim never panics
  claim result
    == (plan.stops.size == 3
      and clamp_push(plan) is some(clamp)
      and statics.holds(stop_pushes(plan), clamp))

  clamp_push(plan) is some(clamp) and statics.holds(stop_pushes(plan), clamp)
}

pub fn escapes(plan: Plan) -> List<Escape> {
  claim never panics
  claim result.is_empty() == passes(plan)
  claim every escape in result {
    statics.is_free(escape.motion, stop_pushes(plan), clamp_push(plan))
      and statics.is_labeled_truly(escape, stop_pushes(plan), clamp_push(plan))
  }

  pivot =
    plan.stops.first().map(stop => plan.outline.position(stop.spot)) else plan.outline.middle()
  statics.escapes(stop_pushes(plan), clamp_push(plan), pivot.snapped())
}

// The share of the clamp's force that each stop pushes back with. It's negative where a stop would
// have to pull, and there are none until the stops locate the part and there's a clamp.
pub fn shares(plan: Plan) -> List<F64> {
  claim never panics

  stops = stop_pushes(plan)
  clamp = clamp_push(plan) else return []
  if not statics.locates(stops) { return [] }
  List.filled_by(3, index => share(stops, index, clamp))
}

// While the part lifts off one stop the others do no work, so that stop's work cancels the clamp's.
pub fn share(stops: [StopPush], index: Size, clamp: Push) -> F64 {
  motion = statics.lift(stops, index)
  speed_along(clamp, motion) / -speed_along(stops[index], motion)
}

pub fn speed_along(push: Push, motion: SmallMotion) -> F64 {
  F64(push.rate(motion)) / F64(push.x).hypot(F64(push.y))
}

// A motion as a person would describe it.
pub type Movement = slide(direction: Vector) | turn(pivot: Vector, is_clockwise: Bool)

pub fn movement(motion: Motion) -> Movement {
  velocity = Vector { x: F64(motion.x), y: F64(motion.y) }
  if motion.turn == 0 { return :slide(velocity.unit()) }
  :turn(velocity.left() / F64(motion.turn), motion.turn < 0)
}

// Something that's worth putting right, though it doesn't stop a layout from passing.
pub type Caution =
  | on_rough_edge(stop: Size)
  | blocks_probe(piece: Piece, probe: Size)
  | barely_pressed(stop: Size)
  | wedged(stop: Size)

pub fn cautions(plan: Plan) -> List<Caution> {
  var found = List<Caution>()
  for index, stop in plan.stops {
    if plan.outline.is_rough(stop.spot.edge) { found.push(:on_rough_edge(index)) }
  }

  for piece in plan.pieces() {
    (head, hole) = plan.mounting(piece) else continue
    for index, probe in plan.probes {
      if blocks(head.bolted_to(hole), probe, plan.outline) {
        found.push(:blocks_probe(piece, index))
      }
    }
  }

  if not passes(plan) { return found }
  for index, load in shares(plan) {
    if load < lightest_share { found.push(:barely_pressed(index)) }
    if load > heaviest_share { found.push(:wedged(index)) }
  }

  found
}
