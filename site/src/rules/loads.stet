// How much of the clamp's force each stop carries.
import ./plan { Plan }
import ./review
import ./statics { Push, SmallMotion, StopPush }

// These are shares of the clamp's force. Below the first, friction could keep the part from
// seating. Above the second, the stops are wedging it.
pub const lightest_share = 0.1
pub const heaviest_share = 3.0

// The share of the clamp's force that each stop pushes back with, as drawn. It's negative where a
// stop would have to pull, and there are none until the stops locate the part and there's a clamp.
pub fn shares(plan: Plan) -> List<F64> {
  claim never panics

  lines = review.drawn_lines(plan)
  clamp = lines.clamp else return []
  if not statics.locates(lines.stops) { return [] }
  List.filled_by(3, index => share(lines.stops, index, clamp))
}

// While the part lifts off one stop the others do no work, so that stop's work cancels the clamp's.
pub fn share(stops: [StopPush], index: Size, clamp: Push) -> F64 {
  motion = statics.lift(stops, index)
  speed_along(clamp, motion) / -speed_along(stops[index], motion)
}

pub fn speed_along(push: Push, motion: SmallMotion) -> F64 {
  F64(push.rate(motion)) / F64(push.x).hypot(F64(push.y))
}
