import json
import random
import ./cautions
import ./outline
import ./plate { Point }
import ./reshaping
import ./shapes { block, corners_at, elbow, nested_block }

fn hole_names(plan: Plan) -> List<Text> { plan.stops.map(stop => stop.hole.name()) }

test "each stop takes the hole that's most nearly behind it" {
  expect hole_names(nested_block()) == ["G3", "J3", "D7"]
}

test "two stops that are close together get different holes" {
  plan = Plan(block())
    .with_stop(0, Spot { edge: 0, along: 46 })
    .with_stop(1, Spot { edge: 0, along: 54 })
  expect hole_names(plan) == ["H3", "I4"]
  expect plan.with_hole(:stop(1), plan.stops[0].hole) fails Misfit.hole_taken
  expect plan.with_stop(2, Spot { edge: 0, along: 50 }) fails Misfit.no_room(:stop(2))
}

test "there's no fourth stop" {
  expect nested_block().with_stop(3, Spot { edge: 1, along: 40 }) fails Misfit.too_many_stops
}

test "an edge at the rim of the plate has no holes behind it" {
  plan = Plan(Outline(corners_at([(100, 2), (200, 2), (150, 90)])))
  expect plan.with_stop(0, Spot { edge: 0, along: 50 }) fails Misfit.no_room(:stop(0))
}

test "a stop is given a hole that keeps its arm out of the probe's way" {
  spot = Spot { edge: 0, along: 41 }
  expect hole_names(Plan(block()).with_stop(0, spot)) == ["H4"]
  measured = Plan(block(), probes: [:on_edge(Spot { edge: 0, along: 50 })]).with_stop(0, spot)
  expect hole_names(measured) == ["G4"]
}

test "pieces stay where they are when another edge is split" {
  plan = nested_block()
  split = plan.with_outline(plan.outline.with_edge_split(1, Point { x: 230, y: 120 }))
  expect split.stops.map(stop => (stop.spot.edge, stop.spot.along)) == [(0, 30), (0, 90), (4, 30)]
  expect hole_names(split) == hole_names(plan)
}

test "the outline can't be changed so as to leave a bore off the part" {
  plan = Plan(block(), probes: [:bore(Point { x: 205, y: 145 })])
  expect plan.with_outline(block().without_corner(2)) fails Misfit.off_part(0)
}

test "a saved plan reads back, unless two of its stops share a hole" {
  text = json.encode(nested_block())
  expect json.try_decode<Plan>(text) == nested_block()
  shared = text.replace(`"column":9,"row":2`, `"column":6,"row":2`)
  expect shared != text and json.try_decode<Plan>(shared) is none
}

test "a plan that the first version saved still reads" {
  text = `{"outline":{"corners":[{"at":{"x":100,"y":80},"is_rough":false},`
    + `{"at":{"x":220,"y":80},"is_rough":true},{"at":{"x":220,"y":160},"is_rough":false},`
    + `{"at":{"x":100,"y":160},"is_rough":false}]},`
    + `"stops":[{"spot":{"edge":0,"along":30},"hole":{"column":6,"row":2}}],`
    + `"clamp":{"spot":{"edge":2,"along":20},"lean":-45,"hole":{"column":11,"row":9}},"probes":[]}`
  expect json.try_decode<Plan>(text)
    == Plan(block(rough: [1]))
      .with_stop(0, Spot { edge: 0, along: 30 })
      .with_clamp(Spot { edge: 2, along: 20 }, -45)
}

test "a plan is refused if it has too many pieces, or its clamp has no place of its own" {
  plan = nested_block().with_clamp(Spot { edge: 2, along: 20 }, -45)
  clamp = plan.clamp else panic("It was placed.")
  fourth = Plan(block()).with_stop(0, Spot { edge: 1, along: 30 }).stops[0]
  expect Plan(block(), plan.stops + [fourth]) fails Misfit.too_many_stops
  bores = List.filled_by(13, i => Probe.bore(Point { x: 110 + 8 * i, y: 120 }))
  expect Plan(block(), probes: bores[..12]) succeeds
  expect Plan(block(), probes: bores) fails Misfit.too_many_probes
  expect plan.with_hole(:clamp, plan.stops[2].hole) fails Misfit.hole_taken
  expect plan.with_hole(:clamp, Hole { column: 15, row: 11 }) fails Misfit.no_room(:clamp)
  off_edge = Clamp { ..clamp, spot: Spot { edge: 4, along: 20 } }
  expect Plan(block(), clamp: off_edge) fails Misfit.no_room(:clamp)

  // Its hole is free and within reach, but its nose is where the first stop's pin is.
  on_stop = Plan(block()).with_clamp(Spot { edge: 0, along: 33 }, 0).clamp
  expect Plan(block(), plan.stops, on_stop) fails Misfit.no_room(:clamp)
}

type Few = Int where 0 <= it <= 5

type Change =
  | stop(Few, Few, u8)
  | clamp(Few, u8, Lean)
  | bolt(Few, Hole)
  | corner(Few, Point)
  | remove(Few)

fn changed(plan: Plan, change: Change) -> Plan {
  match change {
    :stop(index, edge, along) => plan.with_stop(index, Spot { edge, along: along / 2 })
    :clamp(edge, along, lean) => plan.with_clamp(Spot { edge, along: along / 2 }, lean)
    :bolt(index, hole) => plan.with_hole(plan.pieces().get(index) else return plan, hole)
    :corner(index, to) => plan.with_outline(plan.outline.with_corner_moved(index, to))
    :remove(index) => plan.without(plan.pieces().get(index) else return plan)
  }
}

test "whatever is changed, no bolt or arm is under the part" (changes: List<Change>) {
  var plan = Plan(elbow())
  for change in changes {
    plan = changed(plan, change) catch Misfit(_) | outline.Flaw(_) { continue }
    for piece in plan.pieces() {
      (head, hole) = plan.mounting(piece) else continue
      for tenth in 0..=10 {
        point = head.joint + (Vector.of(hole.center()) - head.joint) * (F64(tenth) / 10.0)
        expect not plan.outline.contains(point) and plan.outline.distance_to(point) > 2.99
      }
    }
  }
}

test "a stop that's moved a little keeps the hole that it was given" {
  bolted = nested_block().with_hole(:stop(0), Hole { column: 5, row: 3 })
  expect hole_names(bolted.with_stop(0, Spot { edge: 0, along: 31 })) == ["F4", "J3", "D7"]
}

test "a part that's moved across the plate takes its bores and its clamp's lean along" {
  plan = nested_block()
    .with_clamp(Spot { edge: 2, along: 20 }, -45)
    .with_probe(0, :bore(Point { x: 160, y: 120 }))
  moved = reshaping.with_part_shifted(plan, Vector { x: 20.0, y: -20.0 })
  expect moved.probes == [:bore(Point { x: 180, y: 100 })]
  expect moved.clamp.map(clamp => (clamp.spot, clamp.lean)) == (Spot { edge: 2, along: 20 }, -45)
  expect moved.stops.map(stop => stop.spot) == plan.stops.map(stop => stop.spot)
}

test "a point stays on its own side of the part when a corner is removed" {
  // It's at (120, 110). The new edge runs from (240, 100) to (120, 180), and the bottom is nearer.
  plan = Plan(elbow(), probes: [:on_edge(Spot { edge: 3, along: 10 })])
  expect reshaping.without_corner(plan, 3).probes == [:on_edge(Spot { edge: 2, along: 105 })]
}

type Percent = Int where 0 <= it <= 100

// The edges' new numbers are worked out by counting, and not from where they are.
test "when a corner is added or removed, a piece stays on what has become of its edge" (
  corner: Few,
  edge: Few,
  percent: Percent,
) {
  piece = each(Piece.stop(0), Piece.clamp, Piece.probe(0))
  spot = Spot { edge, along: 4 + (elbow().whole_length(edge) - 8) * percent / 100 }
  plan = Plan(elbow()).with_piece_at(piece, spot) catch Misfit(_) { return }

  split = reshaping.with_corner_added(plan, corner, elbow().edge(corner).at(20.0))
  halves: List<Int> = if edge == corner {
    [edge, edge + 1]
  } else if edge < corner {
    [edge]
  } else {
    [edge + 1]
  }

  expect split.spot_of(piece) is some(now) and halves.has(now.edge)
  expect edge == corner or split.spot_of(piece)?.along == spot.along

  joined = reshaping.without_corner(plan, corner) catch Misfit(_) | outline.Flaw(_) { return }
  expect joined.spot_of(piece)?.edge == if edge < corner { edge } else { (edge + 4) % 5 }
  expect edge == corner or (edge + 1) % 6 == corner or joined.spot_of(piece)?.along == spot.along
}

test "a stop in the probe's way keeps its hole when the part is moved, until it's out of reach" {
  plan = shapes.block_with_chosen_hole()
  nudged = reshaping.with_part_shifted(plan, Vector { x: 1.0 })
  expect hole_names(nudged) == ["G4"]
    and cautions.about_pieces(nudged) == [:blocks_probe(:stop(0), 0)]
  raised = reshaping.with_part_shifted(plan, Vector { y: 30.0 })
  expect hole_names(raised) == ["F5"] and cautions.about_pieces(raised).is_empty()
}

// The pieces and two points are all near the block's bottom left corner, in any holes that fit.
fn crowded_block(seed: u32) -> Plan {
  var rng = random.new(seed), plan = Plan(block())
  for piece in [Piece.stop(0), :stop(1), :stop(2), :clamp, :probe(0), :probe(1)] {
    while not plan.pieces().has(piece) {
      (edge, first) = if rng.below(3) == 0 { (3, 21) } else { (0, 4) }
      spot = Spot { edge, along: first + rng.below(56) }
      plan = plan.with_piece_at(piece, spot) catch Misfit(_) { continue }
    }

    (head, _) = plan.mounting(piece) else continue
    holes = plan.holes_for(piece, head)
    plan = plan.with_hole(piece, holes[rng.below(holes.size)])
  }

  plan
}

// Every plan that has these pieces on the new outline, found by trying each hole for each of them.
fn every_bolting(plan: Plan, part: Outline, shift: Vector) -> List<Plan> {
  var plans: List<Plan> = [Plan(part)]
  for stop in plan.stops {
    spot = plan.follow(stop.spot, part, shift, corner_margin)
    holes = plate.holes.filter(hole => hardware.stop_head(part, spot).reaches(hole))
    plans = plans.flat_map(so_far => holes.filter_map(hole => {
      some(Plan(part, so_far.stops + [Stop { spot, hole }])) catch Misfit(_) { none }
    }))
  }

  clamp = plan.clamp else return plans
  moved = Clamp { ..clamp, spot: plan.follow(clamp.spot, part, shift, corner_margin) }
  holes = plate.holes.filter(hole => moved.head(part).reaches(hole))
  plans.flat_map(so_far => holes.filter_map(hole => {
    some(Plan(part, so_far.stops, Clamp { ..moved, hole })) catch Misfit(_) { none }
  }))
}

fn hole_of(plan: Plan, piece: Piece) -> Hole? { plan.mounting(piece).map(((_, hole)) => hole) }

fn in_other_holes(before: Plan, after: Plan) -> List<Piece> {
  before.pieces().filter(piece => hole_of(before, piece) != hole_of(after, piece))
}

// The hole that a piece would be given if it were taken away, and put back as a new one.
fn hole_if_new(plan: Plan, piece: Piece) -> Hole? {
  newest = if piece == :clamp { piece } else { Piece.stop(plan.stops.size - 1) }
  hole_of(plan.without(piece).with_piece_at(newest, try plan.spot_of(piece)), newest)
}

type Reshape = move_corner | add_corner | remove_corner | move_part
type Offset = Int where -12 <= it <= 12
type BlockCorner = Int where 0 <= it < 4

test "a change to the outline takes as few pieces from their holes as it can" (
  seed: u32,
  reshape: Reshape,
  corner: BlockCorner,
  offset: (Offset, Offset),
) {
  set_time_limit(120s)
  (plan, by) = (crowded_block(seed), Vector { x: F64(offset.0), y: F64(offset.1) })
  part = match reshape {
    :move_corner => block().with_corner_moved(corner, (block().edge(corner).from + by).snapped())
    :add_corner => block().with_edge_split(corner, (block().edge(corner).at(40.0) + by).snapped())
    :remove_corner => block().without_corner(corner)
    :move_part => reshaping.with_part_shifted(Plan(block()), by).outline
  }

  shift = if reshape == :move_part { by } else { Vector {} }
  fewest = every_bolting(plan, part, shift).map(other => in_other_holes(plan, other).size).min()
  after = plan.with_outline(part, shift: shift) catch Misfit(_) {
    expect fewest is none
    return
  }

  moved = in_other_holes(plan, after)
  expect moved.size == fewest
  expect moved.all(piece => hole_of(after, piece) == hole_if_new(after, piece))
}

test "the letters stay when a corner or the whole part is moved, and are saved" {
  plan = shapes.lettered(nested_block(), a: [0], b: [3])
  expect plan.stops == nested_block().stops
  moved = reshaping.with_part_shifted(plan, Vector { x: 20.0, y: -20.0 })
  reshaped = reshaping.with_corner_at(moved, 0, Point { x: 115, y: 58 })
  expect shapes.letters(reshaped.outline) == "A--B"
  expect json.try_decode<Plan>(json.encode(reshaped)) == reshaped
}
