import ./cautions
import ./outline
import ./shapes { block, lettered, nested_block }

test "a point is on an edge if it's put near one, and otherwise it's a bore" {
  expect added_at(Plan(block()), :probe, Vector { x: 150.0, y: 84.0 }).probes
    == [:on_edge(Spot { edge: 0, along: 50 })]
  expect added_at(Plan(block()), :probe, Vector { x: 150.2, y: 99.8 }).probes
    == [:bore(plate.Point { x: 150, y: 100 })]
}

test "a new clamp is leaned so as to press all three stops, if it can be" {
  expect review.passes(added_at(nested_block(), :clamp, Vector { x: 180.0, y: 165.0 }))
  expect best_lean(nested_block(), Spot { edge: 0, along: 60 }) is none
  expect added_at(nested_block(), :clamp, Vector { x: 160.0, y: 75.0 }).clamp?.lean == 0
}

test "a stop that's put anywhere keeps off rough edges, and out of the probe's way" {
  plan = Plan(block(rough: [0]), probes: [:on_edge(Spot { edge: 2, along: 60 })])
  expect added_anywhere(plan, :stop).stops[0].spot == Spot { edge: 1, along: 40 }
  expect added_anywhere(Plan(block(rough: [0, 1, 2, 3])), :stop) fails NoPlace.none_smooth(none)
  expect added_anywhere(nested_block(), :stop) fails Misfit.too_many_stops
}

test "a stop isn't put between two points where every arm would block one of them" {
  // These are 11 mm to each side of the middle of the bottom edge, which is tried first.
  probes = [49, 71].map(along => Probe.on_edge(Spot { edge: 0, along }))
  plan = Plan(block(), probes: probes)
  expect not cautions.about_pieces(plan.with_stop(0, Spot { edge: 0, along: 60 })).is_empty()
  expect added_anywhere(plan, :stop).stops[0].spot == Spot { edge: 2, along: 60 }
}

test "the best lean is the one that presses the least pressed stop hardest" {
  // From the middle of the top, the side stop carries the lean's sine, and the second has half of
  // its cosine less its sine. The lesser is 0.26 at 15 degrees, 0.30 at 20 and 0.24 at 25.
  expect best_lean(nested_block(), Spot { edge: 2, along: 60 }) == -20
}

test "a clamp that's put anywhere keeps out of the probe's way" {
  // This bore is beside the middle of the bottom edge, which is tried first.
  plan = Plan(block(), probes: [:bore(plate.Point { x: 168, y: 86 })])
  expect added_anywhere(plan, :clamp).clamp?.spot == Spot { edge: 2, along: 60 }
  expect cautions.about_pieces(added_anywhere(plan, :clamp)).is_empty()
}

// A plain bar that's 200 long.
fn bar(bottom: plate.Y, top: plate.Y) -> Plan {
  Plan(outline.Outline(shapes.corners_at([(60, bottom), (260, bottom), (260, top), (60, top)])))
}

test "a bore can be added to a bar that has no hole of the plate near its middle" {
  expect with_bore_anywhere(bar(108, 124)) succeeds
}

type Bottom = Int where 90 <= it < 110
type Width = Int where 2 <= it <= 40

test "a bore can be added without a pointer just if the part is wide enough for one" (
  bottom: Bottom,
  width: Width,
) {
  plan = bar(bottom, bottom + width)
  expect (with_bore_anywhere(plan) succeeds) == (width >= 10)
}

test "a lean that's too close to the limit is never the best one" {
  // From x = 200, the lean has to stay from atan(47 / 59.5) = 38.3 to atan(59 / 60.5) = 44.3.
  stops = shapes.block_on_close_stops().without(:clamp)
  expect review.is_too_close(stops.with_clamp(Spot { edge: 2, along: 20 }, -40))
  expect put_at(stops, :clamp, Spot { edge: 2, along: 20 }).clamp?.lean == -41

  // From x = 210, it has to stay over 43.8.
  expect review.is_too_close(stops.with_clamp(Spot { edge: 2, along: 10 }, -45))
  expect best_lean(stops, Spot { edge: 2, along: 10 }) is none
}

test "there's a best lean wherever any lean passes, and it passes" {
  set_time_limit(120s)
  (stops, edge) = (shapes.block_on_close_stops().without(:clamp), each(1, 2))
  for along in 4..=stops.outline.whole_length(edge) - 4 {
    spot = Spot { edge, along }
    passing =
      List.filled_by(91, i => i - 45).filter(lean => review.passes(stops.with_clamp(spot, lean)))
    expect if best_lean(stops, spot) is some(best) { passing.has(best) } else { passing.is_empty() }
  }
}

// The edges that the stops are on, once Add a stop has made them up to three.
fn filled(take plan: Plan) -> List<Size> {
  while plan.stops.size < 3 { plan = added_anywhere(plan, :stop) }
  review.stop_spots(plan).map(spot => spot.edge)
}

test "Add a stop fills A, then B, and otherwise uses an edge with no letter" {
  bare = shapes.without_stops(shapes.block_clamped_at(160, -20))
  expect filled(lettered(bare, a: [0], b: [3])) == [0, 0, 3]
  expect filled(lettered(bare, a: [3], b: [0])) == [3, 3, 0]
  expect filled(lettered(bare, a: [0])) == [0, 0, 1]
  expect filled(lettered(bare, b: [0])) == [0, 1, 3]

  // It counts the stops that are there already, wherever they are.
  expect filled(lettered(bare, a: [0], b: [3]).with_stop(0, Spot { edge: 3, along: 40 }))
    == [3, 0, 0]
  expect filled(lettered(bare, a: [0], b: [3]).with_stop(0, Spot { edge: 1, along: 40 }))
    == [1, 0, 0]
}

test "Add a stop doesn't turn to another edge when the right ones won't do" {
  expect filled(lettered(Plan(block(rough: [0])), a: [0])) fails NoPlace.none_smooth(some(:a))
  expect filled(lettered(Plan(block(rough: [3])), a: [0], b: [3])) fails NoPlace.none_smooth(
    some(:b)
  )
  expect filled(lettered(Plan(block()), a: [0, 1, 2, 3])) fails NoPlace.none_smooth(none)

  // The bottom of this bar is at the plate's rim.
  expect filled(lettered(bar(2, 40), a: [0])) fails NoPlace.none_fit(some(:a))
}

test "Add a stop finds room for two on a short datum, if there is any" {
  width = each(14..=26)
  part = outline.Outline(shapes.corners_at([
    (142, 80),
    (142 + width, 80),
    (142 + width, 160),
    (142, 160),
  ]))
  expect (filled(lettered(Plan(part), a: [0])) succeeds) == (width >= 15)
}

test "Add a stop finds the one gap between the points on a datum" {
  var plan = lettered(Plan(block()), b: [3])
  for along in [5, 17, 29, 41, 53, 65] {
    plan = plan.with_probe(plan.probes.size, :on_edge(Spot { edge: 3, along }))
  }

  added = added_anywhere(plan, :stop)
  expect added.stops[0].spot.along > 70 and cautions.about_pieces(added).is_empty()
  full = plan.with_probe(6, :on_edge(Spot { edge: 3, along: 76 }))
  expect added_anywhere(full, :stop) fails NoPlace.none_fit(some(:b))
}
