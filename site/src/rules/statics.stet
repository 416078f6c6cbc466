// Whether a clamp presses a flat part onto three stops, and how the part can move if it doesn't.
//
// The stops have no friction, and can only push. All of this is in whole numbers, so that a stop
// which carries no load at all is never taken for one that carries a little.
import ./plate { Point }

// A force on the part, with its counterclockwise moment about the origin. Only its line and its
// direction matter, so its length needn't be the force's. The limits are enough for anything on the
// plate, and keep the sums here from overflowing.
pub data Push { x: Component, y: Component, moment: Torque } where x != 0 or y != 0
pub type Component = Int where -8_300_000 <= it <= 8_300_000
pub type Torque = Int where -10_000_000_000 <= it <= 10_000_000_000

// A stop can't lean, so its push is written in smaller numbers than the clamp's.
pub type StopPush = Push
  where -400 <= it.x <= 400 and -400 <= it.y <= 400 and -700_000 <= it.moment <= 700_000

// The start of a movement, in which the part turns counterclockwise about the origin as it slides.
// A turn about any other point can be written this way too.
pub data Motion { x: Int = 0, y: Int = 0, turn: Int = 0 }

// A motion that's worked out from the stops is no larger than this. The proofs below that a part
// can't move are about motions of any size.
pub type SmallMotion = Motion
  where -560_000_000 <= it.x <= 560_000_000
    and -560_000_000 <= it.y <= 560_000_000
    and -320_000 <= it.turn <= 320_000

// A way in which the part can still move. `lifts` is the stop that it leaves, if there is one, and
// `is_driven` says that the clamp itself pushes it that way.
pub data Escape { motion: Motion, lifts: Size?, is_driven: Bool }

// How fast a motion carries the part in the direction of a push. At a stop, a positive rate opens a
// gap, and a negative one would take the part through the stop.
pub fn Push.rate(self, motion: SmallMotion) -> Int {
  claim never panics

  @x * motion.x + @y * motion.y + @moment * motion.turn
}

fn Motion.is_still(self) -> Bool { @x == 0 and @y == 0 and @turn == 0 }
fn Motion.reversed(self) -> Motion { Motion { x: -@x, y: -@y, turn: -@turn } }

// The one motion that stays against both stops. It's still if they push along the same line.
fn along_both(a: StopPush, b: StopPush) -> SmallMotion {
  claim work(a, result) == 0 and work(b, result) == 0

  Motion {
    x: a.y * b.moment - a.moment * b.y,
    y: a.moment * b.x - a.x * b.moment,
    turn: a.x * b.y - a.y * b.x,
  }
}

// Three stops locate the part unless their lines are all parallel, or all meet in one point.
pub fn locates(stops: [StopPush]) -> Bool {
  stops.size == 3 and stops[0].rate(along_both(stops[1], stops[2])) != 0
}

// The motion that leaves one stop, and stays against the other two.
pub fn lift(stops: [StopPush], index: Size) -> SmallMotion {
  require locates(stops), index < 3
  claim every i, stop in stops {
    if i == index { work(stop, result) > 0 } else { work(stop, result) == 0 }
  }

  motion = match index {
    0 => along_both(stops[1], stops[2])
    1 => along_both(stops[2], stops[0])
    else => along_both(stops[0], stops[1])
  }

  if stops[index].rate(motion) > 0 { motion } else { motion.reversed() }
}

// A stop is pressed if the part could only leave it by pushing the clamp back.
pub fn is_pressed(stops: [StopPush], index: Size, clamp: Push) -> Bool {
  require locates(stops), index < 3

  clamp.rate(lift(stops, index)) < 0
}

pub fn holds(stops: [StopPush], clamp: Push) -> Bool {
  claim never panics

  locates(stops)
    and is_pressed(stops, 0, clamp)
    and is_pressed(stops, 1, clamp)
    and is_pressed(stops, 2, clamp)
}

// The ways in which the part can still move. Until the stops locate it, those are the slides and
// turns that keep it against all of them. After that, they're the stops that it can lift off.
// Where a turn could be about many points, it's about the one that's nearest to `pivot`.
pub fn escapes(stops: [StopPush], clamp: Push?, pivot: Point) -> List<Escape> {
  require stops.size <= 3
  claim never panics
  claim result.is_empty() == (clamp is some(push) and holds(stops, push))
  claim every escape in result { is_free(escape.motion, stops, clamp) }
  claim every escape in result { is_labeled_truly(escape, stops, clamp) }
  claim every escape in result { (escape.lifts is not none) == locates(stops) }

  // Once the part is located, every stop that isn't pressed is named.
  claim if locates(stops) {
    every index in 0..3 {
      (clamp is some(push) and is_pressed(stops, index, push))
        or any escape in result { escape.lifts == index }
    }
  }

  if not locates(stops) {
    return slack(stops, pivot).map(motion => with_clamp(motion, clamp))
  }

  var found = List<Escape>()
  for index in 0..3 {
    motion = lift(stops, index)
    drive = drive_of(motion, clamp)
    if drive >= 0 {
      found.push(Escape { motion, lifts: index, is_driven: drive > 0 })
    }
  }

  found
}

fn drive_of(motion: SmallMotion, clamp: Push?) -> Int { clamp?.rate(motion) else 0 }

// A slide or a turn can go either way, so this picks the way that the clamp doesn't resist.
fn with_clamp(motion: SmallMotion, clamp: Push?) -> Escape {
  drive = drive_of(motion, clamp)
  Escape {
    motion: if drive < 0 { motion.reversed() } else { motion },
    lifts: none,
    is_driven: drive != 0,
  }
}

// The motions that stay against every stop.
fn slack(stops: [StopPush], pivot: Point) -> List<SmallMotion> {
  require stops.size <= 3, not locates(stops)
  claim not result.is_empty()
  claim every motion in result {
    not motion.is_still() and every stop in stops { work(stop, motion) == 0 }
  }

  first = stops.first()
    else return [Motion { x: 1 }, Motion { y: 1 }, Motion { x: pivot.y, y: -pivot.x, turn: 1 }]

  for other in stops[1..] {
    motion = along_both(first, other)
    if not motion.is_still() { return [motion] }
  }

  // Here the stops all push along one line, so together they do no more than the first.
  [Motion { x: -first.y, y: first.x }, turn_on_line(first, pivot)]
}

// A turn about the point of a push's line that's nearest to `pivot`.
fn turn_on_line(push: StopPush, pivot: Point) -> SmallMotion {
  claim work(push, result) == 0 and result.turn > 0

  reach = pivot.x * push.x + pivot.y * push.y
  Motion {
    x: reach * push.y - push.moment * push.x,
    y: -reach * push.x - push.moment * push.y,
    turn: push.x * push.x + push.y * push.y,
  }
}

// What it means for the part to be free to move: it goes through no stop, and the clamp doesn't
// resist it.
pub spec fn is_free(motion: Motion, stops: [StopPush], clamp: Push?) -> Bool {
  motion != Motion {}
    and (every stop in stops { work(stop, motion) >= 0 })
    and (if clamp is some(push) { work(push, motion) >= 0 })
}

// The motion opens a gap at the stop that's named and at no other, and it's called driven just if
// the clamp does work on it.
pub spec fn is_labeled_truly(escape: Escape, stops: [StopPush], clamp: Push?) -> Bool {
  (if escape.lifts is some(lifted) { lifted < stops.size })
    and (every index, stop in stops { (work(stop, escape.motion) > 0) == (escape.lifts == index) })
    and escape.is_driven == (clamp is some(push) and work(push, escape.motion) > 0)
}

pub spec fn work(push: Push, motion: Motion) -> Int {
  push.x * motion.x + push.y * motion.y + push.moment * motion.turn
}

// Stops can only push. If the part is called held, then three pushes that are all above zero
// balance the clamp exactly.
pub proof fn held_part_presses_every_stop(stops: [StopPush], clamp: Push) {
  require holds(stops, clamp)
  claim pushes_balance(stops[0], stops[1], stops[2], clamp)

  holding_means_positive_shares(stops, clamp)
}

// The loads come from Cramer's rule, and are all multiplied by `scale` to keep them whole.
spec fn pushes_balance(a: Push, b: Push, c: Push, clamp: Push) -> Bool {
  sign = if determinant(a, b, c) > 0 { 1 } else { -1 }
  scale = sign * determinant(a, b, c)
  on_a = -sign * determinant(clamp, b, c)
  on_b = -sign * determinant(clamp, c, a)
  on_c = -sign * determinant(clamp, a, b)
  scale > 0
    and on_a > 0
    and on_b > 0
    and on_c > 0
    and on_a * a.x + on_b * b.x + on_c * c.x + scale * clamp.x == 0
    and on_a * a.y + on_b * b.y + on_c * c.y + scale * clamp.y == 0
    and on_a * a.moment + on_b * b.moment + on_c * c.moment + scale * clamp.moment == 0
}

// The harm that must never happen is that a part which is called held can still move.
pub proof fn held_part_cannot_move(stops: [StopPush], clamp: Push, motion: Motion) {
  require holds(stops, clamp)
  claim not is_free(motion, stops, clamp)

  (a, b, c) = (stops[0], stops[1], stops[2])
  if is_free(motion, stops, clamp) {
    holding_means_positive_shares(stops, clamp)
    pressed_stops_stay_touching(a, b, c, clamp, motion)
    touching_all_is_still(a, b, c, motion)
  }
}

// A real line lies between two rounded ones. If the part is held with a stop on either of those,
// it's held with the stop anywhere between them.
pub proof fn held_between_stops(
  low: Push,
  high: Push,
  between: Push,
  weights: (Int, Int),
  b: Push,
  c: Push,
  clamp: Push,
) {
  require is_between(between, low, high, weights)
  require shares_are_positive(low, b, c, clamp), shares_are_positive(high, b, c, clamp)
  claim shares_are_positive(between, b, c, clamp)

  sign_is_kept(low, high, between, weights, b, c)
  sign_is_kept(low, high, between, weights, clamp, c)
  sign_is_kept(low, high, between, weights, b, clamp)
}

// The same goes for the clamp.
pub proof fn held_between_clamps(
  low: Push,
  high: Push,
  between: Push,
  weights: (Int, Int),
  a: Push,
  b: Push,
  c: Push,
) {
  require is_between(between, low, high, weights)
  require shares_are_positive(a, b, c, low), shares_are_positive(a, b, c, high)
  claim shares_are_positive(a, b, c, between)

  sign_is_kept(low, high, between, weights, b, c)
  sign_is_kept(low, high, between, weights, c, a)
  sign_is_kept(low, high, between, weights, a, b)
}

spec fn is_between(push: Push, low: Push, high: Push, weights: (Int, Int)) -> Bool {
  weights.0 > 0
    and weights.1 > 0
    and push.x == weights.0 * low.x + weights.1 * high.x
    and push.y == weights.0 * low.y + weights.1 * high.y
    and push.moment == weights.0 * low.moment + weights.1 * high.moment
}

proof fn sign_is_kept(low: Push, high: Push, between: Push, weights: (Int, Int), b: Push, c: Push) {
  require is_between(between, low, high, weights)
  claim if determinant(low, b, c) > 0 and determinant(high, b, c) > 0 {
    determinant(between, b, c) > 0
  }

  claim if determinant(low, b, c) < 0 and determinant(high, b, c) < 0 {
    determinant(between, b, c) < 0
  }

  // A determinant is linear in each of its pushes.
  prove determinant(between, b, c)
    == weights.0 * determinant(low, b, c) + weights.1 * determinant(high, b, c)
}

// Each stop's share of the clamp's force is one of the last three determinants over minus the
// first.
spec fn shares_are_positive(a: Push, b: Push, c: Push, clamp: Push) -> Bool {
  whole = determinant(a, b, c)
  (on_a, on_b, on_c) =
    (determinant(clamp, b, c), determinant(clamp, c, a), determinant(clamp, a, b))
  (whole > 0 and on_a < 0 and on_b < 0 and on_c < 0)
    or (whole < 0 and on_a > 0 and on_b > 0 and on_c > 0)
}

proof fn holding_means_positive_shares(stops: [StopPush], clamp: Push) {
  require holds(stops, clamp)
  claim shares_are_positive(stops[0], stops[1], stops[2], clamp)

  (a, b, c) = (stops[0], stops[1], stops[2])

  // The same holds of each stop in turn.
  prove opposes(clamp, a, b, c)
  prove opposes(clamp, b, c, a)
  prove opposes(clamp, c, a, b)
}

// Whether the clamp resists the motion that leaves `stop` and stays against the other two.
spec fn opposes(clamp: Push, stop: Push, next: Push, last: Push) -> Bool {
  (opening, driving) = (determinant(stop, next, last), determinant(clamp, next, last))
  (opening > 0 and driving < 0) or (opening < 0 and driving > 0)
}

proof fn pressed_stops_stay_touching(a: Push, b: Push, c: Push, clamp: Push, motion: Motion) {
  require shares_are_positive(a, b, c, clamp)
  require work(a, motion) >= 0, work(b, motion) >= 0, work(c, motion) >= 0, work(clamp, motion) >= 0

  claim work(a, motion) == 0 and work(b, motion) == 0 and work(c, motion) == 0

  clamp_is_a_sum_of_stops(a, b, c, clamp, motion)
}

spec fn determinant(a: Push, b: Push, c: Push) -> Int {
  a.x * (b.y * c.moment - b.moment * c.y)
    + a.y * (b.moment * c.x - b.x * c.moment)
    + a.moment * (b.x * c.y - b.y * c.x)
}

// This is Cramer's rule.
proof fn clamp_is_a_sum_of_stops(a: Push, b: Push, c: Push, clamp: Push, motion: Motion) {
  claim determinant(a, b, c) * work(clamp, motion)
    == determinant(clamp, b, c) * work(a, motion)
      + determinant(clamp, c, a) * work(b, motion)
      + determinant(clamp, a, b) * work(c, motion)
}

proof fn touching_all_is_still(a: Push, b: Push, c: Push, motion: Motion) {
  require determinant(a, b, c) != 0
  require work(a, motion) == 0, work(b, motion) == 0, work(c, motion) == 0
  claim motion == Motion {}

  clamp_is_a_sum_of_stops(a, b, c, Push { x: 1, y: 0, moment: 0 }, motion)
  clamp_is_a_sum_of_stops(a, b, c, Push { x: 0, y: 1, moment: 0 }, motion)
  clamp_is_a_sum_of_stops(a, b, c, Push { x: 1, y: 0, moment: 1 }, motion)
}
