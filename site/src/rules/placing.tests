import ./outline
import ./shapes { block, nested_block }

test "a point is on an edge if it's put near one, and otherwise it's a bore" {
  expect added_at(Plan(block()), :probe, Vector { x: 150.0, y: 84.0 }).probes
    == [:on_edge(Spot { edge: 0, along: 50 })]
  expect added_at(Plan(block()), :probe, Vector { x: 150.2, y: 99.8 }).probes
    == [:bore(plate.Point { x: 150, y: 100 })]
}

test "a new clamp is leaned so as to press all three stops, if it can be" {
  expect review.passes(added_at(nested_block(), :clamp, Vector { x: 180.0, y: 165.0 }))
  expect best_lean(nested_block(), Spot { edge: 0, along: 60 }) is none
  expect added_at(nested_block(), :clamp, Vector { x: 160.0, y: 75.0 }).clamp?.lean == 0
}

test "a stop that's put anywhere keeps off rough edges, and out of the probe's way" {
  plan = Plan(block(rough: [0]), probes: [:on_edge(Spot { edge: 2, along: 60 })])
  expect added_anywhere(plan, :stop).stops[0].spot == Spot { edge: 1, along: 40 }
  expect added_anywhere(Plan(block(rough: [0, 1, 2, 3])), :stop) fails Misfit.no_room(:stop(0))
  expect added_anywhere(nested_block(), :stop) fails Misfit.too_many_stops
}

test "a stop isn't put between two points where every arm would block one of them" {
  // These are 11 mm to each side of the middle of the bottom edge, which is tried first.
  probes = [49, 71].map(along => Probe.on_edge(Spot { edge: 0, along }))
  plan = Plan(block(), probes: probes)
  expect not review.cautions(plan.with_stop(0, Spot { edge: 0, along: 60 })).is_empty()
  expect added_anywhere(plan, :stop).stops[0].spot == Spot { edge: 2, along: 60 }
}

test "the best lean is the one that presses the least pressed stop hardest" {
  // From the middle of the top, the side stop carries the lean's sine, and the second has half of
  // its cosine less its sine. The lesser is 0.26 at 15 degrees, 0.30 at 20 and 0.24 at 25.
  expect best_lean(nested_block(), Spot { edge: 2, along: 60 }) == -20
}

test "a clamp that's put anywhere keeps out of the probe's way" {
  // This bore is beside the middle of the bottom edge, which is tried first.
  plan = Plan(block(), probes: [:bore(plate.Point { x: 168, y: 86 })])
  expect added_anywhere(plan, :clamp).clamp?.spot == Spot { edge: 2, along: 60 }
  expect review.cautions(added_anywhere(plan, :clamp)).is_empty()
}

fn strip(bottom: plate.Y, top: plate.Y) -> Plan {
  Plan(outline.Outline(shapes.corners_at([(60, bottom), (260, bottom), (260, top), (60, top)])))
}

test "a bore can be added to a strip that has no hole of the plate near its middle" {
  expect with_bore_anywhere(strip(108, 124)) succeeds
}

type Bottom = Int where 90 <= it < 110
type Width = Int where 2 <= it <= 40

test "a bore can be added without a pointer just if the part is wide enough for one" (
  bottom: Bottom,
  width: Width,
) {
  plan = strip(bottom, bottom + width)
  expect (with_bore_anywhere(plan) succeeds) == (width >= 10)
}

test "a lean that's too close to the limit is never the best one" {
  // From x = 200, the lean has to stay from atan(47 / 59.5) = 38.3 to atan(59 / 60.5) = 44.3.
  stops = shapes.block_on_close_stops().without(:clamp)
  expect review.is_too_close(stops.with_clamp(Spot { edge: 2, along: 20 }, -40))
  expect put_at(stops, :clamp, Spot { edge: 2, along: 20 }).clamp?.lean == -41

  // From x = 210, it has to stay over 43.8.
  expect review.is_too_close(stops.with_clamp(Spot { edge: 2, along: 10 }, -45))
  expect best_lean(stops, Spot { edge: 2, along: 10 }) is none
}

test "there's a best lean wherever any lean passes, and it passes" {
  set_time_limit(120s)
  (stops, edge) = (shapes.block_on_close_stops().without(:clamp), each(1, 2))
  for along in 4..=stops.outline.whole_length(edge) - 4 {
    spot = Spot { edge, along }
    passing =
      List.filled_by(91, i => i - 45).filter(lean => review.passes(stops.with_clamp(spot, lean)))
    expect if best_lean(stops, spot) is some(best) { passing.has(best) } else { passing.is_empty() }
  }
}
