import random
import ./cautions
import ./hardware { Head, Lean, clamp_head, stop_head }
import ./job
import ./movement { Movement }
import ./outline { Spot }
import ./plan { Misfit }
import ./plate
import ./shapes { clamped }
import ./vector { Vector }

test "a clamp whose line goes exactly through a pivot fails, and it takes 4 mm more to pass" {
  expect not passes(clamped(60, -45))
    and escapes(clamped(60, -45)).map(escape => escape.lifts) == [1]
  expect [60, 59, 57].map(along => is_too_close(clamped(along, -45))) == [false, true, true]

  // The margin takes up 1 + 30.5 * tan 47 - 30 = 3.7 mm.
  expect passes(clamped(56, -45))
    and cautions.about_pieces(clamped(56, -45)) == [:barely_pressed(1)]
}

test "the part lifts off a stop by turning about where the other two stops' lines meet" {
  [escape] = escapes(clamped(80, -45)) else panic("There should be one.")
  expect Movement.of(escape.motion) == :turn(Vector { x: 130.0, y: 130.0 }, false)
}

test "stops whose lines meet in a point fail, even on chamfers of different lengths" {
  // The chamfers start at (100, 100) and (180, 60). Stops that are equally far along them push on
  // lines that cross at y = 120, and that's the third stop's line.
  part = outline.Outline(shapes.corners_at([
    (100, 100), (140, 60), (180, 60), (230, 110), (230, 170), (100, 170),
  ]))

  for along in 10..=45 {
    plan = Plan(part)
      .with_stop(0, Spot { edge: 0, along })
      .with_stop(1, Spot { edge: 2, along })
      .with_stop(2, Spot { edge: 3, along: 10 })
    expect escapes(plan).map(escape => (escape.lifts, escape.motion.turn != 0)) == [(none, true)]
  }
}

fn laid_out(part: outline.Outline, spots: [Spot], lean: Lean) -> Plan {
  Plan(part)
    .with_stop(0, spots[0])
    .with_stop(1, spots[1])
    .with_stop(2, spots[2])
    .with_clamp(spots[3], lean)
}

fn spots_at(places: [(Size, Size)]) -> List<Spot> {
  places.map(((edge, along)) => Spot { edge, along })
}

test "a layout fails if a stop would have to pull, however near that is to the limit" {
  // The third stop would pull with 0.00005 of the clamp's force.
  hanger = job.Example.hanger.job().plan.outline
  expect not passes(laid_out(hanger, spots_at([(1, 36), (2, 40), (7, 28), (4, 63)]), 22))

  // These stops' lines very nearly meet, and each would pull with 30,000 times the clamp's force.
  triangle = outline.Outline(shapes.corners_at([(80, 60), (240, 80), (150, 190)]))
  expect not passes(laid_out(triangle, spots_at([(2, 49), (1, 135), (0, 47), (0, 128)]), 0))
}

// The least share that a stop carries. It's worked out from where the heads are drawn, by Cramer's
// rule, and so has none of the verdict's rounding.
fn least_true_share(a: Head, b: Head, c: Head, clamp: Head) -> F64 {
  whole = -determinant(a, b, c)
  min(
    determinant(clamp, b, c) / whole,
    min(determinant(clamp, c, a) / whole, determinant(clamp, a, b) / whole),
  )
}

fn determinant(a: Head, b: Head, c: Head) -> F64 {
  a.tip.cross(a.aim) * b.aim.cross(c.aim)
    + b.tip.cross(b.aim) * c.aim.cross(a.aim)
    + c.tip.cross(c.aim) * a.aim.cross(b.aim)
}

// A triangle, spots on it for three stops and the clamp, and which of those to slide.
fn random_triangle(seed: u32) -> (outline.Outline, List<Spot>, Size) {
  var rng = random.new(seed)
  corners: List<(plate.X, plate.Y)> = [
    (60 + rng.below(30), 50 + rng.below(30)),
    (230 + rng.below(30), 50 + rng.below(30)),
    (100 + rng.below(120), 160 + rng.below(30)),
  ]

  part = outline.Outline(shapes.corners_at(corners))
  var spots = List<Spot>()
  for edge in [0, 1, rng.below(3), 2] {
    spots.push(Spot { edge, along: 10 + rng.below(part.whole_length(edge) - 20) })
  }

  (part, spots, rng.below(4))
}

// Few layouts are near the limit, so this slides one piece along its edge at each lean, and looks
// at the last place before the limit and the first one after it.
test "no layout passes unless its real lines press every stop" (seed: u32) {
  set_time_limit(120s)
  (part, start, slid) = random_triangle(seed)
  var spots = copy start
  for lean in -45..=45 {
    var before: F64? = none
    for along in 10..part.whole_length(spots[slid].edge) - 10 {
      spots[slid].along = along
      least = least_true_share(
        stop_head(part, spots[0]),
        stop_head(part, spots[1]),
        stop_head(part, spots[2]),
        clamp_head(part, spots[3], lean),
      )

      if before is some(last) and (last > 0.0) != (least > 0.0) {
        var beyond = copy spots
        if least > 0.0 { beyond[slid].along = along - 1 }
        expect not (passes(laid_out(part, beyond, lean)) catch Misfit(_) { false })
        expect not (is_too_close(laid_out(part, beyond, lean)) catch Misfit(_) { false })
      }

      before = least
    }
  }
}

// Whether every stop is pressed with each tip `slip` off either way, and the lean `tilt` off.
fn holds_when_off(part: outline.Outline, spots: [Spot], lean: Lean, slip: F64, tilt: F64) -> Bool {
  for signs in 0..32 {
    var heads = List.filled_by(4, index => {
      head = stop_head(part, spots[index])
      Head {
        ..head,
        tip: head.tip + head.aim.left() * (if (signs >> index) & 1 == 0 { slip } else { -slip }),
      }
    })

    angle = (F64(lean) + (if signs < 16 { tilt } else { -tilt })).to_radians()
    heads[3].aim = heads[3].aim * angle.cos() + heads[3].aim.left() * angle.sin()
    if not (least_true_share(heads[0], heads[1], heads[2], heads[3]) > 1.0e-12) { return false }
  }

  true
}

test "a layout passes just if it holds throughout its margin, give or take the rounding" (
  seed: u32,
  lean: Lean,
) {
  set_time_limit(120s)
  (part, start, slid) = random_triangle(seed)
  var spots = copy start
  for along in 10..part.whole_length(spots[slid].edge) - 10 {
    spots[slid].along = along
    plan = laid_out(part, spots, lean) catch Misfit(_) { continue }
    if passes(plan) {
      expect holds_when_off(part, spots, lean, 0.5, 2.0)
    } else {
      expect not holds_when_off(part, spots, lean, 0.505, 2.006)
    }
  }
}

test "a layout that's a few hundredths of a millimeter inside the limit holds as drawn" {
  // The clamp is at x = 146, and its line has to cross y = 130 beyond 130. It's at 130.049.
  expect is_too_close(clamped(74, -28))
  expect not is_too_close(clamped(75, -28)) and not passes(clamped(75, -28))
}

test "a few hundredths of a millimeter decide whether a layout has its margin" {
  // The clamp has to be beyond 131 by 30.5 * tan 23 = 12.946, and then by 30.5 * tan 13 = 7.041.
  expect passes(clamped(220 - 144, -21)) and is_too_close(clamped(220 - 138, -11))
}
