// The stops, the clamp and the probe: where each one acts on the part, and the room that it takes.
import json { Json }
import ./outline { Outline, Spot }
import ./plate { Hole, Point }
import ./statics { Push, StopPush }
import ./vector { Segment, Vector }

pub const pin_radius = 3.0
pub const washer_radius = 5.5
pub const bore_radius = 4.0
pub const plunger_length = 22.0

// A slotted arm joins each stop, and the clamp, to the bolt in its hole.
const shortest_arm = 9.0
const longest_arm = 32.0

// Things that aren't meant to touch stay at least this far apart.
const clearance = 0.5

// A round pin, which pushes at right angles to the edge that it touches.
pub data Stop is Json { spot: Spot, hole: Hole }

// The clamp's pad grips the edge, so its push can lean this many degrees counterclockwise.
pub type Lean = Int where -45 <= it <= 45, "The lean must be from -45 to 45 degrees."
pub data Clamp is Json { spot: Spot, lean: Lean, hole: Hole }

// A point to measure is on an edge, or is the center of a bore through the part.
pub type Probe = on_edge(Spot) | bore(Point)
pub Probe is Json

// Everything within `radius` of a segment. Each thing on the plate is made of a few of these.
pub data Capsule { spine: Segment, radius: F64 }

fn capsule(from: Vector, to: Vector, radius: F64) -> Capsule {
  Capsule { spine: Segment { from, to }, radius }
}

pub fn Capsule.gap_to(self, segment: Segment) -> F64 { @spine.gap_to(segment) - @radius }

pub fn overlap(these: [Capsule], those: [Capsule]) -> Bool {
  claim result == not every one in these {
    every other in those { are_apart(one, other) }
  }

  these.any(one => those.any(other => one.gap_to(other.spine) - other.radius < clearance))
}

// They don't come within half a millimeter of each other.
pub spec fn are_apart(one: Capsule, other: Capsule) -> Bool {
  not (one.spine.gap_to(other.spine) - one.radius - other.radius < 0.5)
}

// A stop or a clamp without its arm. The first of its shapes touches the edge, the arm is joined on
// at `joint`, and `aim` is the way that it pushes.
pub data Head { edge: Size, tip: Vector, aim: Vector, joint: Vector, shapes: List<Capsule> }

pub fn stop_head(outline: Outline, spot: Spot) -> Head {
  (tip, aim) = (outline.position(spot), outline.inward(spot.edge))
  joint = tip - aim * pin_radius
  Head { edge: spot.edge, tip, aim, joint, shapes: [capsule(joint, joint, pin_radius)] }
}

pub fn clamp_head(outline: Outline, spot: Spot, lean: Lean) -> Head {
  (tip, aim) = (outline.position(spot), outline.inward(spot.edge).turned(F64(lean).to_radians()))
  joint = tip - aim * plunger_length
  nose = capsule(tip - aim * 2.0, tip - aim * 8.0, 2.0)
  Head { edge: spot.edge, tip, aim, joint, shapes: [nose, capsule(tip - aim * 9.0, joint, 4.5)] }
}

pub fn Stop.head(self, outline: Outline) -> Head { stop_head(outline, @spot) }
pub fn Clamp.head(self, outline: Outline) -> Head { clamp_head(outline, @spot, @lean) }
pub fn Stop.footprint(self, outline: Outline) -> List<Capsule> { @head(outline).bolted_to(@hole) }
pub fn Clamp.footprint(self, outline: Outline) -> List<Capsule> { @head(outline).bolted_to(@hole) }

pub fn Head.bolted_to(self, hole: Hole) -> List<Capsule> {
  bolt = Vector.of(hole.center())
  @shapes + [capsule(@joint, bolt, pin_radius), capsule(bolt, bolt, washer_radius)]
}

pub fn Head.reaches(self, hole: Hole) -> Bool {
  shortest_arm <= @joint.distance_to(Vector.of(hole.center())) <= longest_arm
}

// Whether it can be bolted to this hole, so that it's on the plate and touches the part only at its
// tip. The tip is outside the part, so if nothing crosses an edge, the rest is outside too.
pub fn Head.fits(self, hole: Hole, outline: Outline) -> Bool {
  if not @reaches(hole) or not is_over_plate(@joint) { return false }
  shapes = @bolted_to(hole)
  for index, edge in outline.edges() {
    if edge.distance_to(@joint) > longest_arm + washer_radius + clearance { continue }

    // The arm starts at the pin, so it may come as near to its own edge as the pin does.
    is_clear = if index == @edge {
      shapes[1..].all(shape => shape.gap_to(edge) > -0.001)
    } else {
      shapes.all(shape => shape.gap_to(edge) >= clearance)
    }

    if not is_clear { return false }
  }

  true
}

fn is_over_plate(point: Vector) -> Bool {
  0.0 <= point.x <= F64(plate.width) and 0.0 <= point.y <= F64(plate.height)
}

pub fn Probe.position(self, outline: Outline) -> Vector {
  match self {
    :on_edge(spot) => outline.position(spot)
    :bore(center) => Vector.of(center)
  }
}

// The room that the probe needs. It comes at an edge from the side, and at a bore from above.
pub fn Probe.path(self, outline: Outline) -> Capsule {
  at = @position(outline)
  :on_edge(spot) = self else return capsule(at, at, 9.0)
  outward = -outline.inward(spot.edge)
  capsule(at + outward * 3.5, at + outward * 14.0, 3.5)
}

pub fn Probe.is_on(self, outline: Outline) -> Bool {
  match self {
    :on_edge(spot) => outline.has_spot(spot)
    :bore(center) => outline.contains(Vector.of(center))
      and outline.distance_to(Vector.of(center)) >= bore_radius + 1.0
  }
}

pub fn blocks(footprint: [Capsule], probe: Probe, outline: Outline) -> Bool {
  overlap(footprint, [probe.path(outline)])
}

// A stop pushes at right angles to its edge.
pub fn stop_push_at(outline: Outline, spot: Spot) -> StopPush {
  require spot.edge < outline.corners.size, spot.along <= 1000
  claim never panics
  claim is_square_push(result, outline, spot)
  claim result.moment < 700_000

  from = outline.corners[spot.edge].at
  to = outline.corners[(spot.edge + 1) % outline.edge_count()].at
  slope = lowest_terms(to.x - from.x, to.y - from.y)
  (run, rise) = stretched(slope.0, slope.1)
  Push {
    x: -rise,
    y: run,
    moment: from.x * run + from.y * rise + times_length(spot.along, run, rise),
  }
}

// It points straight into the part, on a line that's within 0.005 mm of the spot. That's because
// its moment about the edge's corner is `along` times its length, rounded down, and it's over 200
// long.
pub spec fn is_square_push(push: Push, outline: Outline, spot: Spot) -> Bool {
  require spot.edge < outline.corners.size

  from = outline.corners[spot.edge].at
  to = outline.corners[if spot.edge + 1 < outline.corners.size { spot.edge + 1 } else { 0 }].at
  (run, rise) = (to.x - from.x, to.y - from.y)
  length_squared = push.x * push.x + push.y * push.y
  moment = moment_about(from, push)
  run * push.x + rise * push.y == 0
    and run * push.y - rise * push.x > 0
    and length_squared > 200 * 200
    and moment >= 0
    and moment * moment <= spot.along * spot.along * length_squared < (moment + 1) * (moment + 1)
}

// The push of a clamp with this lean.
pub fn push_at(outline: Outline, spot: Spot, lean: Lean) -> Push {
  require spot.edge < outline.corners.size, spot.along <= 1000
  claim never panics
  claim if lean == 0 { result == stop_push_at(outline, spot) }
  claim leans_from(result, stop_push_at(outline, spot), outline.corners[spot.edge].at)

  (cos, sin) = cosine_and_sine(lean)
  leaned(stop_push_at(outline, spot), outline.corners[spot.edge].at, cos, sin)
}

// A stop's real line is between these two. The first one's moment is rounded down, and the second's
// is one more.
pub fn stop_bounds(outline: Outline, spot: Spot) -> List<StopPush> {
  require spot.edge < outline.corners.size, spot.along <= 1000
  claim never panics
  claim result.size == 2 and is_square_push(result[0], outline, spot)
  claim result[1].x == result[0].x and result[1].y == result[0].y
  claim result[1].moment == result[0].moment + 1

  low = stop_push_at(outline, spot)
  [low, Push { ..low, moment: low.moment + 1 }]
}

// The clamp's real line is among these four, which have its place and its lean rounded each way.
pub fn clamp_bounds(outline: Outline, spot: Spot, lean: Lean) -> List<Push> {
  require spot.edge < outline.corners.size, spot.along <= 1000
  claim never panics
  claim result.size == 4
  claim every index, push in result {
    leans_from(push, stop_bounds(outline, spot)[index / 2], outline.corners[spot.edge].at)
  }

  (squares, corner) = (stop_bounds(outline, spot), outline.corners[spot.edge].at)
  (_, sin) = cosine_and_sine(lean)
  (least, most) = (max(sin - 1, -10_000), min(sin + 1, 10_000))
  [
    leaned(squares[0], corner, 10_000, least),
    leaned(squares[0], corner, 10_000, most),
    leaned(squares[1], corner, 10_000, least),
    leaned(squares[1], corner, 10_000, most),
  ]
}

// Nobody sets an arm exactly. A stop that's up to half a millimeter along its edge from its spot is
// between these two lines, even if that's past a corner.
pub fn stop_extremes(outline: Outline, spot: Spot) -> List<StopPush> {
  require spot.edge < outline.corners.size, spot.along <= 1000
  claim never panics
  claim result.size == 2

  // They're rounded outward, to the very next lines that can be written.
  spec at_corner = stop_push_at(outline, Spot { ..spot, along: 0 })
  claim every push in result { push.x == at_corner.x and push.y == at_corner.y }
  claim is_rounded_up(at_corner.moment - result[0].moment, 1 - 2 * spot.along, at_corner)
  claim is_rounded_up(result[1].moment - at_corner.moment, 1 + 2 * spot.along, at_corner)

  start = stop_push_at(outline, Spot { ..spot, along: 0 })
  [
    Push { ..start, moment: start.moment - moment_rounded_up(1 - 2 * spot.along, start) },
    Push { ..start, moment: start.moment + moment_rounded_up(1 + 2 * spot.along, start) },
  ]
}

// The moment of a push on a lever of so many half millimeters.
fn moment_rounded_up(halves: Int, push: StopPush) -> Int {
  require -2001 <= halves <= 2001, push.x * push.x + push.y * push.y <= 400 * 400
  claim never panics
  claim is_rounded_up(result, halves, push)
  claim -400_200 <= result <= 400_200

  squared = halves * halves * (push.x * push.x + push.y * push.y)
  if halves > 0 { (squared - 1).isqrt() / 2 + 1 } else { -(squared.isqrt() / 2) }
}

// It's the least whole number that's at least the exact moment.
spec fn is_rounded_up(moment: Int, halves: Int, push: Push) -> Bool {
  exact = signed_square(halves) * (push.x * push.x + push.y * push.y)
  signed_square(2 * moment - 2) < exact <= signed_square(2 * moment)
}

spec fn signed_square(n: Int) -> Int {
  if n < 0 { -n * n } else { n * n }
}

// The clamp may be as far from its spot as a stop, and lean this many degrees off as well.
const lean_margin = 2

// However the clamp is set within its margin, its line is among these four.
pub fn clamp_extremes(outline: Outline, spot: Spot, lean: Lean) -> List<Push> {
  require spot.edge < outline.corners.size, spot.along <= 1000
  claim never panics
  claim result.size == 4
  claim every index, push in result {
    enters_with(push, stop_extremes(outline, spot)[index / 2], outline.corners[spot.edge].at)
  }

  (squares, corner) = (stop_extremes(outline, spot), outline.corners[spot.edge].at)
  least = slope_of(lean - lean_margin).floor().to_int_clamped(-steepest, steepest)
  most = slope_of(lean + lean_margin).ceil().to_int_clamped(-steepest, steepest)
  [
    leaned(squares[0], corner, 10_000, least),
    leaned(squares[0], corner, 10_000, most),
    leaned(squares[1], corner, 10_000, least),
    leaned(squares[1], corner, 10_000, most),
  ]
}

// An angle's tangent, in ten-thousandths. The steepest is that of 47 degrees.
fn slope_of(degrees: Int) -> F64 { F64(degrees).to_radians().tan() * 10_000.0 }
const steepest = 10_724

// Adds a push along the edge, whose line goes through `corner`, to the one that goes into it.
fn leaned(square: StopPush, corner: Point, cos: Int, sin: Int) -> Push {
  require 1 <= cos <= 10_000, -steepest <= sin <= steepest
  claim never panics
  claim enters_with(result, square, corner)
  claim if -cos <= sin <= cos { leans_from(result, square, corner) }

  along = -corner.x * square.x - corner.y * square.y
  Push {
    x: square.x * cos - square.y * sin,
    y: square.y * cos + square.x * sin,
    moment: square.moment * cos - along * sin,
  }
}

// It's within 45 degrees of the square push, and crosses the edge at the same place.
spec fn leans_from(push: Push, square: Push, corner: Point) -> Bool {
  into = push.x * square.x + push.y * square.y
  across = push.y * square.x - push.x * square.y
  enters_with(push, square, corner) and -into <= across <= into
}

// It goes into the edge at the same place as the square push. Each one's moment about the corner is
// that distance times the part of it that goes into the edge.
spec fn enters_with(push: Push, square: Push, corner: Point) -> Bool {
  into = push.x * square.x + push.y * square.y
  into > 0
    and moment_about(corner, push) * (square.x * square.x + square.y * square.y)
      == moment_about(corner, square) * into
}

spec fn moment_about(point: Point, push: Push) -> Int {
  push.moment - (point.x * push.y - point.y * push.x)
}

spec fn points_same_way(vector: (Int, Int), run: Int, rise: Int) -> Bool {
  vector.0 * rise == vector.1 * run and vector.0 * run + vector.1 * rise > 0
}

// Edges with the same slope get the same vector, so that they round alike, and lines that meet
// exactly still do.
fn lowest_terms(run: Int, rise: Int) -> (Int, Int) {
  require -320 <= run <= 320, -240 <= rise <= 240, run != 0 or rise != 0
  claim -320 <= result.0 <= 320 and -240 <= result.1 <= 240 and result != (0, 0)
  claim points_same_way(result, run, rise)

  common = run.gcd(rise)
  (run / common, rise / common)
}

// On a slanted edge, a spot is rounded to one over the length of this vector. So a short edge's is
// made longer, which keeps the spot within a two-hundredth of a millimeter.
fn stretched(run: Int, rise: Int) -> (Int, Int) {
  require -320 <= run <= 320, -240 <= rise <= 240, run != 0 or rise != 0
  claim never panics
  claim -400 <= result.0 <= 400 and -400 <= result.1 <= 400
  claim 200 * 200 < result.0 * result.0 + result.1 * result.1 <= 400 * 400
  claim points_same_way(result, run, rise)

  stretch = (400 * 400 / (run * run + rise * rise)).isqrt()
  (run * stretch, rise * stretch)
}

// A distance times the length of a vector, rounded down.
fn times_length(distance: Size, run: Int, rise: Int) -> Int {
  require distance <= 1000, -400 <= run <= 400, -400 <= rise <= 400
  require run * run + rise * rise <= 400 * 400
  claim 0 <= result <= 400_000

  (distance * distance * (run * run + rise * rise)).isqrt()
}

// Only their ratio matters. It's exact at 0 and 45 degrees.
fn cosine_and_sine(lean: Lean) -> (Int, Int) {
  claim 1 <= result.0 <= 10_000 and -result.0 <= result.1 <= result.0
  claim if lean == 0 { result == (1, 0) }

  if lean == 0 { return (1, 0) }
  (10_000, slope_of(lean).round().to_int_clamped(-10_000, 10_000))
}
