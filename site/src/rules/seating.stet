// Where the part sits if its stops are set too far in or out, and whether it still presses them.
// It can turn by several degrees, so unlike the verdict this doesn't take the movement to be small.
import ./hardware { pin_radius }
import ./plan { Plan }
import ./vector { Segment, Vector }

// The setup sheet asks for each tip within this many millimeters, and for the clamp's push within
// this many degrees.
pub const tip_error = 0.4
pub const push_error = 1.0

const tip_errors = [-tip_error, tip_error]

// A smaller share of the clamp's force counts as none, so that rounding can't hide a loose stop.
const least_share = 1.0e-6

// A stop's pin as it's been set, and the edge that it's for as that's drawn.
data Pin { center: Vector, edge: Segment }

// A push through a point, in a direction.
data Line { through: Vector, aim: Vector }

// Whether the part touches and presses three stops, with every piece at either end of its errors.
pub fn is_sure(plan: Plan) -> Bool {
  ([first, second, third], clamps) = (pin_settings(plan), clamp_settings(plan)) else return false
  for a in first {
    for b in second {
      for c in third {
        stops = seated([a, b, c]) else return false
        if not clamps.all(clamp => presses_all(clamp, stops)) { return false }
      }
    }
  }

  not clamps.is_empty()
}

fn pin_settings(plan: Plan) -> List<List<Pin>> {
  plan.stops.map(stop => {
    (head, edge) = (stop.head(plan.outline), plan.outline.edge(stop.spot.edge))
    tip_errors.flat_map(across => tip_errors.map(along => Pin {
      center: head.joint + head.aim * across + edge.direction() * along,
      edge,
    }))
  })
}

// The clamp is bolted to the plate, so its line doesn't move with the part.
fn clamp_settings(plan: Plan) -> List<Line> {
  clamp = plan.clamp else return []
  (head, edge) = (clamp.head(plan.outline), plan.outline.edge(clamp.spot.edge))
  tip_errors.flat_map(along => [-push_error, push_error].map(degrees => Line {
    through: head.tip + edge.direction() * along,
    aim: head.aim.turned(degrees.to_radians()),
  }))
}

fn Pin.inward(self) -> Vector { @edge.direction().left() }

// How far inward the edge would have to move to touch the pin, once it's turned about the origin.
fn Pin.overlap(self, turn: F64) -> F64 {
  @inward().dot(@center.turned(-turn) - @edge.from) + pin_radius
}

// Each pin's push, once the part has turned and slid to touch all three. It's none if the part
// can't, or if that takes a pin past the end of its edge.
fn seated(pins: [Pin]) -> List<Line>? {
  // With these weights the three directions add up to nothing, so a slide doesn't change the sum of
  // the overlaps. That sum is `a cos(turn) + b sin(turn) - c`, and the turn has to make it zero.
  weights = List.filled_by(3, i => pins[(i + 1) % 3].inward().cross(pins[(i + 2) % 3].inward()))
  var a = 0.0, b = 0.0, c = 0.0
  for i, pin in pins {
    a += weights[i] * pin.inward().dot(pin.center)
    b += weights[i] * pin.inward().cross(pin.center)
    c += weights[i] * (pin.inward().dot(pin.edge.from) - pin_radius)
  }

  if c.abs() >= a.hypot(b) { return none }

  // Two turns do that, and the part comes to the smaller one first.
  (middle, spread) = (b.atan2(a), (c / a.hypot(b)).acos())
  turn = if middle > 0.0 { middle - spread } else { middle + spread }

  // Any two edges that aren't parallel settle the slide, which is along the turned part's own axes.
  last = try [0, 1, 2].max_by(i => weights[i].abs().ordered_bits())
  (one, other) = (pins[(last + 1) % 3], pins[(last + 2) % 3])
  slide =
    (one.inward() * other.overlap(turn) - other.inward() * one.overlap(turn)).left() / weights[last]

  for pin in pins {
    along = (pin.center.turned(-turn) - slide - pin.edge.from).dot(pin.edge.direction())
    if not (0.0 <= along <= pin.edge.length()) { return none }
  }

  pins.map(pin => Line { through: pin.center, aim: pin.inward().turned(turn) })
}

// Each stop's share of the clamp's force comes from Cramer's rule.
fn presses_all(clamp: Line, stops: [Line]) -> Bool {
  whole = determinant(stops[0], stops[1], stops[2])
  [0, 1, 2].all(
    i => -determinant(clamp, stops[(i + 1) % 3], stops[(i + 2) % 3]) / whole >= least_share
  )
}

fn determinant(a: Line, b: Line, c: Line) -> F64 {
  a.through.cross(a.aim) * b.aim.cross(c.aim)
    + b.through.cross(b.aim) * c.aim.cross(a.aim)
    + c.through.cross(c.aim) * a.aim.cross(b.aim)
}
