// A layout that passes, set as its sheet asks, presses all three stops or has the caution. This
// builds each fixture a little off, and nudges the part into it until it touches every pin.
import random
import ./hardware { Lean }
import ./job { Job }
import ./outline { Flaw, Outline, Spot }
import ./plan { Misfit }
import ./plate { X, Y }
import ./review { has_margin, passes }
import ./shapes
import ./words

fn has_caution(plan: Plan) -> Bool {
  Job { name: "", plan }.cautions().any(it => words.caution_text(it).contains("0.4 mm in or out"))
}

// The model has its own sums, so that it can't share a slip with the code that it checks.
fn turned(vector: Vector, angle: F64) -> Vector {
  vector * angle.cos() + vector.left() * angle.sin()
}

fn determinant_of(rows: [[F64; 3]]) -> F64 {
  (a, b, c) = (rows[0], rows[1], rows[2])
  a[0] * (b[1] * c[2] - b[2] * c[1])
    - a[1] * (b[0] * c[2] - b[2] * c[0])
    + a[2] * (b[0] * c[1] - b[1] * c[0])
}

// Three linear equations in three unknowns.
fn solved(rows: [[F64; 3]], totals: [F64]) -> List<F64> {
  List.filled_by(3, unknown => {
    var swapped: List<[F64; 3]> = rows
    for row in 0..3 { swapped[row][unknown] = totals[row] }
    determinant_of(swapped) / determinant_of(rows)
  })
}

// The least share of the clamp's force on a stop, or none if the part can't touch them all. The
// errors are from -1 to 1: in and along for each stop, and then along and round for the clamp.
fn least_in_model(plan: Plan, errors: [F64]) -> F64? {
  edges = plan.stops.map(stop => plan.outline.edge(stop.spot.edge))
  pins = List.filled_by(3, i => {
    edges[i].at(F64(plan.stops[i].spot.along) + 0.4 * errors[2 * i + 1])
      + edges[i].direction().left() * (0.4 * errors[2 * i] - 3.0)
  })

  // This is Newton's method. The part turns about the first pin, and then slides.
  var slide = Vector {}, angle = 0.0
  for _ in 0..40 {
    aims = edges.map(edge => turned(edge.direction().left(), angle))
    offsets =
      List.filled_by(3, i => pins[i] - (pins[0] + turned(edges[i].from - pins[0], angle) + slide))
    overlaps = List.filled_by(3, i => aims[i].dot(offsets[i]) + 3.0)
    if not overlaps.all(overlap => overlap.abs() < 1.0e-10) {
      step = solved(
        List.filled_by(3, i => [aims[i].x, aims[i].y, (pins[i] - pins[0] - slide).cross(aims[i])]),
        overlaps,
      )
      (slide, angle) = (slide + Vector { x: step[0], y: step[1] }, angle + step[2])
      continue
    }

    for i, edge in edges {
      if not (0.0 <= offsets[i].cross(aims[i]) <= edge.length()) { return none }
    }

    return least_balancing(plan, pins, aims, errors[6], errors[7])
  }

  none
}

fn least_balancing(plan: Plan, pins: [Vector], aims: [Vector], slip: F64, tilt: F64) -> F64? {
  clamp = plan.clamp else panic("It passes.")
  edge = plan.outline.edge(clamp.spot.edge)
  tip = edge.at(F64(clamp.spot.along) + 0.4 * slip)
  push = turned(edge.direction().left(), (F64(clamp.lean) + tilt).to_radians())
  rows = [
    [aims[0].x, aims[1].x, aims[2].x],
    [aims[0].y, aims[1].y, aims[2].y],
    [
      (pins[0] - tip).cross(aims[0]),
      (pins[1] - tip).cross(aims[1]),
      (pins[2] - tip).cross(aims[2]),
    ],
  ]
  solved(rows, [-push.x, -push.y, 0.0]).min()
}

fn extreme(signs: Int) -> List<F64> {
  List.filled_by(8, bit => if (signs >> bit) & 1 == 0 { -1.0 } else { 1.0 })
}

// A layout that passes, on a small part with four edges that may be square, tapered or skewed.
fn passing_layout(seed: u32) -> Plan {
  var rng = random.new(seed)
  loop {
    (width, height, skew) = (20 + rng.below(100), 20 + rng.below(50), [1, 3, 16][rng.below(3)])
    box = [(100, 80), (100 + width, 80), (100 + width, 80 + height), (100, 80 + height)]
    corners: List<(X, Y)> = box.map(((x, y)) => (X(x + rng.below(skew)), Y(y + rng.below(skew))))
    part = Outline(shapes.corners_at(corners)) catch Flaw(_) { continue }
    spots = List.filled_by(4, _ => {
      places = part.spots(rng.below(4), 4)
      places[rng.below(places.size)]
    })

    lean = Lean(rng.below(91) - 45)
    if not has_margin(part, spots[..3], spots[3], lean) { continue }
    plan = Plan(part)
        .with_stop(0, spots[0])
        .with_stop(1, spots[1])
        .with_stop(2, spots[2])
        .with_clamp(spots[3], lean) catch Misfit(_) {
      continue
    }

    if passes(plan) { return plan }
  }
}

fn suggested_strip() -> Plan {
  shapes.strip()
    .with_stop(0, Spot { edge: 3, along: 8 })
    .with_stop(1, Spot { edge: 3, along: 22 })
    .with_stop(2, Spot { edge: 0, along: 60 })
    .with_clamp(Spot { edge: 2, along: 42 }, -45)
}

test "in the model, the strip's first stop would pull 2 N, or 5 N with the clamp a degree round" {
  plan = suggested_strip()
  (tilt, load) = each((0.0, "would pull 2 N"), (1.0, "would pull 5 N"))
  expect least_in_model(plan, [-1.0, 0.0, 1.0, 0.0, -1.0, 0.0, 0.0, tilt]) is some(share)
    and words.load_text(share * 100.0) == load
}

test "a layout that fails doesn't get the caution, even if that's only for its datums" {
  plan = suggested_strip()
  expect has_caution(plan)
  expect not has_caution(plan.with_datum(0, :a))
  expect not has_caution(plan.with_clamp(Spot { edge: 2, along: 30 }, -45))
  expect not has_caution(plan.without(:clamp))
}

test "a layout that passes has the caution just if an extreme setting leaves a stop unpressed" (
  seed: u32,
) {
  set_time_limit(120s)
  for index in 0..10 {
    plan = passing_layout(seed +% u32(index))
    shares = List.filled_by(256, signs => least_in_model(plan, extreme(signs)))
    if has_caution(plan) {
      expect shares.any(share => not (share is some(least) and least > 2.0e-6))
    } else {
      expect shares.all(share => share is some(least) and least > 0.0)
    }
  }
}

test "without the caution, a layout that passes presses every stop between the extremes too" (
  seed: u32,
) {
  set_time_limit(120s)
  var rng = random.new(seed)
  for index in 0..10 {
    plan = passing_layout(seed +% u32(index))
    if has_caution(plan) { continue }
    for _ in 0..100 {
      errors = List.filled_by(8, _ => (4.0 * rng.float() - 2.0).clamp(-1.0, 1.0))
      expect least_in_model(plan, errors) is some(least) and least > 0.0
    }
  }
}
