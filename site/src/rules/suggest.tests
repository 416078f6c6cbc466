import ./callout { Callout }
import ./cautions
import ./dirt
import ./hardware { Probe }
import ./job { Example }
import ./moves
import ./outline { Outline, Spot }
import ./plate
import ./shapes { block, corners_at, elbow, lettered, nested_block }
import ./vector { Vector }
import ./words

fn suggested(plan: Plan, ticked: [Piece] = [], speck: Microns = 50) -> List<Plan> {
  layouts(Kept.of(plan, ticked), speck)
}

fn worst_shift(plan: Plan) -> F64 { dirt.worst_gain(plan) else panic("It has a point.") }

test "the first suggestion is disturbed less than stops that are placed close together" {
  plan = nested_block().with_probe(0, :on_edge(Spot { edge: 2, along: 10 }))
  found = suggested(plan)
  expect found.size == 3
  expect worst_shift(found[0]) <= 1.001 and worst_shift(plan) > 1.3
  expect found.all(layout => cautions.about_pieces(layout).is_empty())
}

test "the suggestions come in order of their worst shift, each on its own set of edges" {
  set_time_limit(120s)

  // With a point on any of these edges, the search comes on a better layout after a worse one.
  edge = each(0, 1, 2, 5)
  found = suggested(Plan(elbow(), probes: [:on_edge(Spot { edge, along: 20 })]))
  shifts = found.map(layout => worst_shift(layout).round_to(4))
  expect shifts.size == 3 and shifts[0] <= shifts[1] <= shifts[2]
  expect Set.of(found.map(layout => layout.stops.map(stop => stop.spot.edge).sorted())).size == 3
}

test "the clamp can be kept as it is" {
  plan = Plan(elbow()).with_clamp(Spot { edge: 2, along: 40 }, -30)
  found = suggested(plan, [:clamp])
  expect not found.is_empty() and found.all(layout => layout.clamp == plan.clamp)
}

test "a clamp that's kept stays in its hole, even if another would be out of the probe's way" {
  plan = Plan(block())
    .with_clamp(Spot { edge: 2, along: 20 }, -45)
    .with_hole(:clamp, plate.Hole { column: 11, row: 7 })
    .with_probe(0, :on_edge(Spot { edge: 1, along: 70 }))
  found = suggested(plan, [:clamp])
  expect not found.is_empty() and found.all(layout => layout.clamp == plan.clamp)
  expect cautions.about_pieces(found[0]).has(:blocks_probe(:clamp, 0))
}

test "nothing is suggested if the smooth edges can't locate the part" {
  expect suggested(Plan(block(rough: [0, 1, 2, 3]))).is_empty()
  expect suggested(Plan(block(rough: [1, 3]))).is_empty()
  expect not suggested(Plan(block(rough: [1, 2]))).is_empty()
}

type Edge = Int where 0 <= it < 6
type Tenths = Int where 1 <= it <= 9

// This measures with points along each arm, and doesn't use the shapes that the rules do.
test "no suggested pin or arm is at a rough edge, or where the probe goes" (
  rough: [Edge; 2],
  points: [(Edge, Tenths); 4],
) {
  set_time_limit(120s)
  part = elbow(rough)
  spots =
    points.map(((edge, tenths)) => Spot { edge, along: part.whole_length(edge) * tenths / 10 })
  found = suggested(Plan(part, probes: spots.map(spot => Probe.on_edge(spot))))
  expect not found.is_empty()
  for stop in found.flat_map(layout => layout.stops) {
    pin = part.position(stop.spot) - part.inward(stop.spot.edge) * 3.0
    for tenth in 0..=10 {
      point = pin + (Vector.of(stop.hole.center()) - pin) * (F64(tenth) / 10.0)
      expect rough.all(edge => part.edge(edge).distance_to(point) > 3.1)
      for spot in spots {
        expect [4.0, 9.0, 14.0].all(
          out => point.distance_to(part.position(spot) - part.inward(spot.edge) * out) > 6.5
        )
      }
    }
  }
}

fn ends(stretches: [Segment]) -> List<Text> {
  stretches.map(it => "{it.from.x},{it.from.y} to {it.to.x},{it.to.y}")
}

test "the clamp can go wherever its line crosses the side stop's between the other two" {
  // At worst that's from 130.5 along y = 129.5, and the clamp is 0.5 + 30.5 * tan 47 = 33.2 further
  // on at the top. From the right edge it would have to lean the other way.
  plan = nested_block().with_clamp(Spot { edge: 2, along: 100 }, -45)
  expect ends(good_stretches(plan, :clamp)) == ["216.4,160 to 163.6,160"]
}

test "a stop isn't sent to a rough edge, or into the probe's way" {
  // The clamp's line has to cross the side stop's between 130.5 and 189.5. So that's less than
  // 69 / tan 47 - 0.5 = 63.8 below the top, and more than 11 / tan 43 + 0.5 = 12.3.
  clamp = Spot { edge: 2, along: 20 }
  plan = nested_block().with_clamp(clamp, -45)
  expect ends(good_stretches(plan, :stop(2))) == ["100,147.4 to 100,96.6"]
  measured = plan.with_probe(0, :on_edge(Spot { edge: 3, along: 50 }))
  expect ends(good_stretches(measured, :stop(2)))
    == ["100,147.4 to 100,116.6", "100,103.4 to 100,96.6"]
  expect good_stretches(nested_block(rough: [3]).with_clamp(clamp, -45), :stop(2)).is_empty()
}

test "the clamp isn't sent into the probe's way" {
  // The probe's way is centered on x = 190, from y = 163.5 to 174. On its right, the nose has to be
  // 6 from that, so the tip is at 186.5 + 6 * 1.414 or more. On its left, the barrel's end has to
  // be 8.5 from it, and that's 15.6 further right than the tip.
  plan = nested_block()
    .with_clamp(Spot { edge: 2, along: 100 }, -45)
    .with_probe(0, :on_edge(Spot { edge: 2, along: 30 }))
  expect ends(good_stretches(plan, :clamp)) == ["216.4,160 to 194.6,160", "166.4,160 to 163.6,160"]
}

// This goes by the cautions that the inspector would see, and has no shortcut through the forces.
test "the green is just the places that pass, with no caution about where that piece is" {
  set_time_limit(120s)
  piece = each(Piece.clamp, Piece.stop(0), Piece.stop(1), Piece.stop(2))
  plan = Example.hanger.job().plan.with_probe(3, :on_edge(Spot { edge: 4, along: 20 }))
  green = good_stretches(plan, piece)
  expect not green.is_empty()
  for edge in 0..plan.outline.edge_count() {
    for along in 4..=plan.outline.whole_length(edge) - 4 {
      spot = Spot { edge, along }
      is_green = green.any(stretch => stretch.distance_to(plan.outline.position(spot)) < 0.01)
      expect is_green
        == (passes_quietly(plan.with_piece_at(piece, spot), piece) catch Misfit(_) { false })
    }
  }
}

fn passes_quietly(layout: Plan, piece: Piece) -> Bool {
  passes(layout) and not cautions.about_pieces(layout).any(caution => match caution {
    :on_rough_edge(stop) => piece == :stop(stop)
    :blocks_probe(blocker, _) => piece == blocker
    else => false
  })
}

test "layouts with a lightly pressed stop are offered when there are no others" {
  // Only the left edge can resist this clamp's lean, with 0.09 of its force.
  plan = Plan(block(rough: [1, 2])).with_clamp(Spot { edge: 2, along: 60 }, -5)
  found = suggested(plan, [:clamp])
  expect not found.is_empty()
    and found.all(layout => cautions.about_pieces(layout).any(it => it is :barely_pressed(_)))
}

// The block, with its top right corner cut off by a chamfer, which is edge 2.
fn chamfered(size: Int) -> Plan {
  Plan(Outline(corners_at([
    (100, 80),
    (220, 80),
    (220, 160 - size),
    (220 - size, 160),
    (100, 160),
  ])))
    .with_stop(0, Spot { edge: 0, along: 30 })
    .with_stop(1, Spot { edge: 0, along: 100 })
    .with_stop(2, Spot { edge: 4, along: 30 })
    .with_clamp(Spot { edge: 3, along: 40 }, 0)
}

test "a short edge has green that can be seen, if the layout passes there" {
  // These are 7 and 8 mm long, so each has one place for the clamp.
  plan = chamfered(each(5, 6))
  expect passes(plan.with_piece_at(:clamp, plan.outline.spot_on(2, Vector {}, corner_margin)))
  expect good_stretches(plan, :clamp).any(stretch => stretch.length() > 0.5)
}

// The places come from pressing on the outline, so they're the ones that the inspector can choose.
test "wherever a press on the outline makes the layout pass there's green, and nowhere else" {
  set_time_limit(120s)
  (plan, piece) = (chamfered(each(2, 3, 4, 5, 6, 7, 8)), each(Piece.clamp, Piece.stop(1)))
  green = good_stretches(plan, piece)
  for edge, side in plan.outline.edges() {
    for along in 0..=plan.outline.whole_length(edge) {
      spot = plan.outline.spot_on(edge, side.at(F64(along)), moves.margin_for(piece))
      is_good = passes_quietly(plan.with_piece_at(piece, spot), piece) catch Misfit(_) { false }

      // A place's green has to be wide enough to see.
      for offset in [-0.3, 0.3] {
        point = side.at(F64(spot.along) + offset)
        expect green.any(stretch => stretch.distance_to(point) < 0.01) == is_good
      }
    }
  }
}

// A block whose only smooth edges are the bottom and the left.
fn small_block(width: Int, height: Int) -> Plan {
  (right, top) = (140 + width, 100 + height)
  Plan(Outline(corners_at([(140, 100), (right, 100), (right, top), (140, top)], rough: [1, 2])))
}

test "a small part with two smooth edges gets a suggestion" {
  expect not suggested(small_block(18, 18)).is_empty()
}

// Two stops go near the ends of the bottom edge, and the third in the middle of the left.
test "if the textbook layout passes with no caution as drawn, something is suggested" {
  set_time_limit(120s)
  var tried = 0
  for width in 14..=38 by 4 {
    for height in 10..=30 by 4 {
      bare = small_block(width, height)
      textbook = placing.put_at(
        bare
          .with_stop(0, Spot { edge: 0, along: 4 })
          .with_stop(1, Spot { edge: 0, along: width - 4 })
          .with_stop(2, Spot { edge: 3, along: height / 2 }),
        :clamp,
        Spot { edge: 2, along: 4 },
      ) catch Misfit(_) {
        continue
      }

      if not passes(textbook) or cautions.about_pieces(textbook).any(it => it != :may_lift_off) {
        continue
      }

      tried += 1
      expect not suggested(bare).is_empty()
      expect not suggested(textbook, [:clamp]).is_empty()
    }
  }

  expect tried > 20
}

test "the clamp's green leaves out the places that are too close to the limit" {
  expect ends(good_stretches(shapes.block_clamped_at(160, -20), :clamp))
      .filter(it => it.contains(",160"))
    == ["211.4,160 to 137.6,160"]
}

test "the search goes on past hundreds of layouts that are too close to the limit" {
  part = Outline(corners_at([(120, 100), (142, 100), (144, 131), (120, 134)], rough: [1]))
  plan = Plan(part, probes: [:on_edge(Spot { edge: 3, along: 5 })])
    .with_clamp(Spot { edge: 2, along: 15 }, 7)
  expect not suggested(plan, [:clamp]).is_empty()
}

test "nothing is suggested for a clamp that's kept, if its lean leaves no margin" {
  bare = Plan(block(rough: [1, 2]))
  expect suggested(bare.with_clamp(Spot { edge: 2, along: 60 }, -2), [:clamp]).is_empty()
  expect not suggested(bare.with_clamp(Spot { edge: 2, along: 60 }, -3), [:clamp]).is_empty()
}

fn stop_edges(layout: Plan) -> List<Size> { review.stop_spots(layout).map(spot => spot.edge) }

test "the bracket's suggestion has two stops on its base, and one on its left side" {
  plan = lettered(Example.bracket.job().plan, a: [0], b: [8])
  found = suggested(plan)
  expect found.map(stop_edges) == [[0, 0, 8]] and worst_shift(found[0]) * 50.0 < 85.0
  expect suggested(plan.with_rough_toggled(8)).is_empty()
}

test "with one datum, the other stops go on edges that have no letter" {
  on_a = suggested(lettered(Plan(elbow()), a: [5])).map(stop_edges)
  expect on_a.size >= 2 and on_a.all(edges => edges.count(edge => edge == 5) == 2)
  on_b = suggested(lettered(Plan(elbow()), b: [1])).map(stop_edges)
  expect on_b.size == 3 and on_b.all(edges => edges.count(edge => edge == 1) == 1)
}

test "a datum's rough edge is passed over for its smooth one" {
  plan = lettered(Example.hanger.job().plan.with_rough_toggled(0), a: [0, 2], b: [7])
  expect suggested(plan).map(stop_edges) == [[2, 2, 7]]
}

test "a short datum on a large part still gets its two stops" {
  set_time_limit(120s)
  length = each(16, 20, 30)
  part = Outline(corners_at([
    (40, 70),
    (140, 70),
    (140, 50),
    (140 + length, 50),
    (140 + length, 70),
    (280, 70),
    (280, 190),
    (40, 190),
  ]))

  expect suggested(lettered(Plan(part), a: [2], b: [7])).map(stop_edges) == [[2, 2, 7]]
}

// This counts the stops for itself, and goes by the cautions that the inspector would see.
test "whichever edges are marked, each suggestion is on the datums and off the rough edges" (
  a: [Edge; 2],
  b: Edge,
  rough: Edge,
  point: (Edge, Tenths),
) {
  set_time_limit(120s)
  part = elbow([rough])
  spot = Spot { edge: point.0, along: part.whole_length(point.0) * point.1 / 10 }
  plan = lettered(Plan(part).with_probe(0, :on_edge(spot)), a: [a[0], a[1]], b: [b])
  for layout in suggested(plan) {
    edges = stop_edges(layout)
    expect edges.count(edge => edge == b) == 1
    expect a.all(edge => edge == b) or edges.count(edge => edge != b and a.has(edge)) == 2
    expect [0, 1, 2].all(index => passes_quietly(layout, :stop(index)))
  }
}

fn highest(layout: Plan, speck: Microns = 50) -> Int {
  tolerance.highest_used(layout, speck) else panic("It has a tolerance.")
}

test "with a tolerance, the search gives up some worst shift for a lower Used figure" {
  plain = lettered(Example.bracket.job().plan, a: [0], b: [8])
  tight = Callout { tolerance: 220 }
  (without, with_one) = (suggested(plain)[0], suggested(plain.with_callout(2, tight))[0])
  expect highest(without.with_callout(2, tight)) > 25
    and worst_shift(without) < worst_shift(with_one)
  expect highest(with_one) == 23
  expect job.Job { name: "", plan: with_one }.cautions().is_empty()
}

test "the suggestions come in order of their highest Used figure, and then of their worst shift" {
  set_time_limit(120s)
  (point, speck) = (each(0..4), each(3, 50))
  found = suggested(
    Example.bracket.job().plan.with_callout(point, Callout { tolerance: 150 }),
    speck: speck,
  )
  ranks = found.map(layout => (highest(layout, speck), worst_shift(layout).round_to(4)))
  expect ranks.size == 3 and ranks[0] <= ranks[1] <= ranks[2]
}

test "a layout is still suggested if a point is over, however it's laid out" {
  found = suggested(shapes.toleranced_block(first: 3))
  expect found.size == 3 and found.all(layout => highest(layout) > 25 and passes(layout))
  expect found.all(layout => layout.callouts == shapes.toleranced_block(first: 3).callouts)
}

test "if the usual places leave a point over, the search tries others that have no caution" {
  part = Outline(corners_at([(188, 133), (136, 125), (169, 103)]))
  plan = lettered(Plan(part), b: [0])
    .with_probe(0, :on_edge(Spot { edge: 1, along: 2 }))
    .with_callout(0, Callout { tolerance: 180 })
  found = suggested(plan)
  expect job.Job { name: "", plan: found[0] }.cautions().is_empty()
  expect found.size == 3 and Set.of(found.map(stop_edges)).size == 3
}

fn clamp_tick(keeps_clamp: Bool) -> List<Piece> {
  if keeps_clamp { [:clamp] } else { [] }
}

fn holes_of(layout: Plan) -> Text {
  (layout.stops.map(stop => stop.hole.name()) + [layout.clamp?.hole.name() else "none"]).join(" ")
}

// Each layout is its stops' holes and then its clamp's, as the search gave them and not by hand.
test "with no stop kept, each example's suggestions are in these holes, in this order" {
  set_time_limit(120s)
  (example, keeps_clamp, holes) = each(
    (Example.bracket, false, "N4 M7 G11 F2, D2 N3 N4 B10, M7 D11 B7 L2"),
    (Example.bracket, true, "J2 D11 C4 L8, J2 G11 C4 L8, H2 N3 C4 L8"),
    (Example.gusset, false, "K3 I10 E6 F2, L7 H10 C4 I1, N4 I10 E7 H1"),
    (Example.gusset, true, "D3 M3 G9 K9, I2 H10 E6 K9, I2 N4 F8 K9"),
    (Example.yoke, false, "D3 L11 G7 B4, M3 J7 E11 O4, E2 N7 L11 B4"),
    (Example.yoke, true, "D3 M3 J8 I8, D3 M3 C9 I8, K2 N4 J10 I8"),
    (Example.hanger, false, "I9 C7 B4 K3, D3 L5 B6 H8, O7 M10 E8 F2"),
    (Example.hanger, true, "D3 L5 B6 L11, E3 I3 B4 L11, C3 M6 I9 L11"),
  )

  expect suggested(example.job().plan, clamp_tick(keeps_clamp)).map(holes_of).join(", ") == holes
}

// Such as "(190, 56) J2".
fn setting(layout: Plan, index: Size) -> Text {
  stop = layout.stops[index]
  "{words.position(layout.outline.position(stop.spot))} {stop.hole.name()}"
}

test "whichever pieces are kept, they stay as they are, and the others are placed round them" {
  set_time_limit(120s)
  plan = Example.hanger.job().plan
  indexes = each<List<Size>>([0], [1], [2], [0, 1], [0, 2], [1, 2], [0, 1, 2])
  keeps_clamp = each(false, true)
  found = suggested(plan, indexes.map(index => Piece.stop(index)) + clamp_tick(keeps_clamp))
  expect 1 <= found.size <= 3
  expect Set.of(found.map(layout => stop_edges(layout).sorted())).size == found.size
  expect found.map(layout => worst_shift(layout).round_to(4)).is_sorted()
  for layout in found {
    expect indexes.all(index => layout.stops[index] == plan.stops[index])
    expect not keeps_clamp or layout.clamp == plan.clamp
    expect layout.pieces().all(piece => passes_quietly(layout, piece))
  }
}

test "a kept stop counts toward its datum, whatever its number" {
  bracket = lettered(Example.bracket.job().plan, a: [0], b: [8])
  found = suggested(bracket, [:stop(2)])
  expect found.map(stop_edges) == [[0, 0, 8]] and setting(found[0], 2) == "(60, 146) B8"
  expect worst_shift(found[0]) * 50.0 < 95.0
  expect suggested(bracket, [:stop(1)]).map(stop_edges) == [[0, 0, 8]]

  on_b = lettered(Plan(block()), a: [0], b: [3]).with_stop(0, Spot { edge: 3, along: 40 })
  expect suggested(on_b, [:stop(0)]).map(stop_edges) == [[3, 0, 0]]
}

test "with one datum, a kept stop may be on it or on an edge with no letter" {
  plan = nested_block()
  expect suggested(lettered(plan, a: [0]), [:stop(2)]).map(stop_edges) == [[0, 0, 3]]
  on_b = suggested(lettered(plan, b: [3]), [:stop(each(1, 2))]).map(stop_edges)
  expect not on_b.is_empty() and on_b.all(edges => edges.count(edge => edge == 3) == 1)
}

test "nothing is suggested round stops that can't be on the datums" {
  plan = nested_block()
  expect suggested(lettered(plan, a: [2], b: [3]), [:stop(0)]).is_empty()
  expect suggested(lettered(plan, b: [0]), [:stop(0), :stop(1)]).is_empty()
  expect not suggested(lettered(plan, b: [0]), [:stop(0)]).is_empty()
}

test "a stop that's kept stays in a hole, and at a place, that the search wouldn't choose" {
  plan = Plan(block())
    .with_stop(0, Spot { edge: 0, along: 21 })
    .with_hole(:stop(0), plate.Hole { column: 5, row: 3 })
  expect suggested(plan, [:stop(0)]).map(layout => setting(layout, 0))
    == List.filled(3, "(121, 80) F4")
}

test "keeping a stop that's on a rough edge, or in the probe's way, leaves nothing to suggest" {
  expect suggested(nested_block(rough: [3]), [:stop(2)]).is_empty()
  expect not suggested(nested_block(rough: [3]), [:stop(0), :stop(1)]).is_empty()
  expect suggested(shapes.block_with_chosen_hole(), [:stop(0)]).is_empty()
  expect not suggested(shapes.block_with_chosen_hole()).is_empty()
}

test "round a kept stop, the suggestions still come in order of their highest Used figure" {
  plan = Example.bracket.job().plan.with_callout(each(0..4), Callout { tolerance: 150 })
  found = suggested(plan, [:stop(1)])
  ranks = found.map(layout => (highest(layout), worst_shift(layout).round_to(4)))
  expect ranks.size == 3 and ranks[0] <= ranks[1] <= ranks[2]
  expect found.all(layout => setting(layout, 1) == "(190, 56) J2")
}

test "the clamp is found a place, though stops that are close together leave it very few" {
  plan = Plan(block())
    .with_stop(0, Spot { edge: 3, along: 27 })
    .with_stop(1, Spot { edge: 3, along: 37 })
    .with_stop(2, Spot { edge: 2, along: 67 })
  expect suggested(plan, [:stop(0), :stop(1), :stop(2)]).size == 1
}

test "the last stop is found a place, though the other pieces leave it very few" {
  plan = Plan(block())
    .with_stop(0, Spot { edge: 1, along: 30 })
    .with_stop(1, Spot { edge: 1, along: 38 })
    .with_clamp(Spot { edge: 3, along: 74 }, 26)
  expect not suggested(plan, [:stop(0), :stop(1), :clamp]).is_empty()
}

type Along = Int where 10 <= it <= 70
type Gap = Int where 12 <= it <= 30

// The clamp is put at the very end of its green, where the stops have the least room to move.
test "if a layout passes, there's a suggestion with all but any one of its pieces kept" (
  first: Along,
  gap: Gap,
  side: Along,
) {
  set_time_limit(120s)

  // The page refuses a stop that the last one's arm leaves no room for.
  stops = Plan(block())
      .with_stop(0, Spot { edge: 0, along: first })
      .with_stop(1, Spot { edge: 0, along: first + gap })
      .with_stop(2, Spot { edge: 3, along: side }) catch Misfit(_) {
    return
  }

  spot = good_spots(stops, :clamp).first() else return
  plan = placing.put_at(stops, :clamp, spot)
  expect not suggested(plan, [:stop(0), :stop(1), :stop(2)]).is_empty()
  expect not suggested(plan, [:stop(0), :stop(1), :clamp]).is_empty()
  expect not suggested(plan, [:stop(0), :stop(2), :clamp]).is_empty()
  expect not suggested(plan, [:stop(1), :stop(2), :clamp]).is_empty()
}
