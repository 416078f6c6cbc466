import json
import random
import ./cautions
import ./plate
import ./shapes { block, elbow, hole_names, nested_block }

test "pieces stay where they are when another edge is split" {
  plan = nested_block()
  split = with_outline(plan, plan.outline.with_edge_split(1, Point { x: 230, y: 120 }))
  expect split.stops.map(stop => (stop.spot.edge, stop.spot.along)) == [(0, 30), (0, 90), (4, 30)]
  expect hole_names(split) == hole_names(plan)
}

test "the outline can't be changed so as to leave a bore off the part" {
  plan = Plan(block(), probes: [:bore(Point { x: 205, y: 145 })])
  expect with_outline(plan, block().without_corner(2)) fails Misfit.off_part(0)
}

test "a part that's moved across the plate takes its bores and its clamp's lean along" {
  plan = nested_block()
    .with_clamp(Spot { edge: 2, along: 20 }, -45)
    .with_probe(0, :bore(Point { x: 160, y: 120 }))
  moved = with_part_shifted(plan, Vector { x: 20.0, y: -20.0 })
  expect moved.probes == [:bore(Point { x: 180, y: 100 })]
  expect moved.clamp.map(clamp => (clamp.spot, clamp.lean)) == (Spot { edge: 2, along: 20 }, -45)
  expect moved.stops.map(stop => stop.spot) == plan.stops.map(stop => stop.spot)
}

test "a point stays on its own side of the part when a corner is removed" {
  // It's at (120, 110). The new edge runs from (240, 100) to (120, 180), and the bottom is nearer.
  plan = Plan(elbow(), probes: [:on_edge(Spot { edge: 3, along: 10 })])
  expect without_corner(plan, 3).probes == [:on_edge(Spot { edge: 2, along: 105 })]
}

type Few = Int where 0 <= it <= 5
type Percent = Int where 0 <= it <= 100

// The edges' new numbers are worked out by counting, and not from where they are.
test "when a corner is added or removed, a piece stays on what has become of its edge" (
  corner: Few,
  edge: Few,
  percent: Percent,
) {
  piece = each(Piece.stop(0), Piece.clamp, Piece.probe(0))
  spot = Spot { edge, along: 4 + (elbow().whole_length(edge) - 8) * percent / 100 }
  plan = Plan(elbow()).with_piece_at(piece, spot) catch Misfit(_) { return }

  split = with_corner_added(plan, corner, elbow().edge(corner).at(20.0))
  halves: List<Int> = if edge == corner {
    [edge, edge + 1]
  } else if edge < corner {
    [edge]
  } else {
    [edge + 1]
  }

  expect split.spot_of(piece) is some(now) and halves.has(now.edge)
  expect edge == corner or split.spot_of(piece)?.along == spot.along

  joined = without_corner(plan, corner) catch Misfit(_) | outline.Flaw(_) { return }
  expect joined.spot_of(piece)?.edge == if edge < corner { edge } else { (edge + 4) % 5 }
  expect edge == corner or (edge + 1) % 6 == corner or joined.spot_of(piece)?.along == spot.along
}

test "a stop in the probe's way keeps its hole when the part is moved, until it's out of reach" {
  plan = shapes.block_with_chosen_hole()
  nudged = with_part_shifted(plan, Vector { x: 1.0 })
  expect hole_names(nudged) == ["G4"]
    and cautions.about_pieces(nudged) == [:blocks_probe(:stop(0), 0)]
  raised = with_part_shifted(plan, Vector { y: 30.0 })
  expect hole_names(raised) == ["F5"] and cautions.about_pieces(raised).is_empty()
}

// The pieces and two points are all near the block's bottom left corner, in any holes that fit.
fn crowded_block(seed: u32) -> Plan {
  var rng = random.new(seed), plan = Plan(block())
  for piece in [Piece.stop(0), :stop(1), :stop(2), :clamp, :probe(0), :probe(1)] {
    while not plan.pieces().has(piece) {
      (edge, first) = if rng.below(3) == 0 { (3, 21) } else { (0, 4) }
      spot = Spot { edge, along: first + rng.below(56) }
      plan = plan.with_piece_at(piece, spot) catch Misfit(_) { continue }
    }

    head = plan.mounting(piece)?.head else continue
    holes = plan.holes_for(piece, head)
    plan = plan.with_hole(piece, holes[rng.below(holes.size)])
  }

  plan
}

// Every plan that has these pieces on the new outline, found by trying each hole for each of them.
fn every_bolting(plan: Plan, part: Outline, shift: Vector) -> List<Plan> {
  var plans: List<Plan> = [Plan(part)]
  for stop in plan.stops {
    spot = follow(plan, stop.spot, part, shift, corner_margin)
    holes = plate.holes.filter(hole => hardware.stop_head(part, spot).reaches(hole))
    plans = plans.flat_map(so_far => holes.filter_map(hole => {
      some(Plan(part, so_far.stops + [Stop { spot, hole }])) catch Misfit(_) { none }
    }))
  }

  clamp = plan.clamp else return plans
  moved = Clamp { ..clamp, spot: follow(plan, clamp.spot, part, shift, corner_margin) }
  holes = plate.holes.filter(hole => moved.head(part).reaches(hole))
  plans.flat_map(so_far => holes.filter_map(hole => {
    some(Plan(part, so_far.stops, Clamp { ..moved, hole })) catch Misfit(_) { none }
  }))
}

fn hole_of(plan: Plan, piece: Piece) -> Hole? { plan.mounting(piece)?.hole }

fn in_other_holes(before: Plan, after: Plan) -> List<Piece> {
  before.pieces().filter(piece => hole_of(before, piece) != hole_of(after, piece))
}

// The hole that a piece would be given if it were taken away, and put back as a new one.
fn hole_if_new(plan: Plan, piece: Piece) -> Hole? {
  newest = if piece == :clamp { piece } else { Piece.stop(plan.stops.size - 1) }
  hole_of(plan.without(piece).with_piece_at(newest, try plan.spot_of(piece)), newest)
}

type Reshape = move_corner | add_corner | remove_corner | move_part
type Offset = Int where -12 <= it <= 12
type BlockCorner = Int where 0 <= it < 4

test "a change to the outline takes as few pieces from their holes as it can" (
  seed: u32,
  reshape: Reshape,
  corner: BlockCorner,
  offset: (Offset, Offset),
) {
  set_time_limit(120s)
  (plan, by) = (crowded_block(seed), Vector { x: F64(offset.0), y: F64(offset.1) })
  part = match reshape {
    :move_corner => block().with_corner_moved(corner, (block().edge(corner).from + by).snapped())
    :add_corner => block().with_edge_split(corner, (block().edge(corner).at(40.0) + by).snapped())
    :remove_corner => block().without_corner(corner)
    :move_part => with_part_shifted(Plan(block()), by).outline
  }

  shift = if reshape == :move_part { by } else { Vector {} }
  fewest = every_bolting(plan, part, shift).map(other => in_other_holes(plan, other).size).min()
  after = with_outline(plan, part, shift: shift) catch Misfit(_) {
    expect fewest is none
    return
  }

  moved = in_other_holes(plan, after)
  expect moved.size == fewest
  expect moved.all(piece => hole_of(after, piece) == hole_if_new(after, piece))
}

test "the letters stay when a corner or the whole part is moved, and are saved" {
  plan = shapes.lettered(nested_block(), a: [0], b: [3])
  expect plan.stops == nested_block().stops
  moved = with_part_shifted(plan, Vector { x: 20.0, y: -20.0 })
  reshaped = with_corner_at(moved, 0, Point { x: 115, y: 58 })
  expect shapes.letters(reshaped.outline) == "A--B"
  expect json.try_decode<Plan>(json.encode(reshaped)) == reshaped
}
