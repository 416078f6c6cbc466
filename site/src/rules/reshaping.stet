// What a press or a drag does to the outline of a plan, and how the pieces and points follow it.
import ./hardware { Capsule, Clamp, Head, Probe, Stop, overlap }
import ./outline { Outline, Spot }
import ./plan { Misfit, Piece, Plan, corner_margin }
import ./plate { Hole, Point }
import ./vector { Vector }

pub fn corner_at(outline: Outline, point: Vector, slack: F64) -> Size? {
  edge = outline.nearest_edge(point)
  ends = [edge, (edge + 1) % outline.edge_count()]
  nearest = try ends.min_by(index => outline.edge(index).from.distance_to(point).ordered_bits())
  if outline.edge(nearest).from.distance_to(point) <= slack { nearest } else { none }
}

// A point that's nearly level with one of the guides, or nearly above it, is made exactly so.
pub fn lined_up(point: Vector, guides: [Point], slack: F64, step: F64 = 1.0) -> Point {
  snapped = point.snapped(step: step)
  Point {
    x: guides.first_where(guide => (F64(guide.x) - point.x).abs() <= slack)?.x else snapped.x,
    y: guides.first_where(guide => (F64(guide.y) - point.y).abs() <= slack)?.y else snapped.y,
  }
}

pub fn with_corner_at(plan: Plan, index: Size, at: Point) -> Plan {
  with_outline(plan, plan.outline.with_corner_moved(index, at))
}

// A corner lines up with its neighbors, so that it's easy to keep an edge square to the plate.
pub fn with_corner_dragged(plan: Plan, index: Size, by: Vector, slack: F64) -> Plan {
  (corners, count) = (plan.outline.corners, plan.outline.edge_count())
  neighbors = [corners[(index + 1) % count].at, corners[(index + count - 1) % count].at]
  with_corner_at(plan, index, lined_up(Vector.of(corners[index].at) + by, neighbors, slack))
}

// The new corner's index is one more than the edge's.
pub fn with_corner_added(plan: Plan, edge: Size, near: Vector) -> Plan {
  at = plan.outline.position(plan.outline.spot_on(edge, near)).snapped()
  with_outline(plan, plan.outline.with_edge_split(edge, at))
}

pub fn without_corner(plan: Plan, index: Size) -> Plan {
  with_outline(plan, plan.outline.without_corner(index))
}

// Moves the whole part and what's against it, as far as the rim of the plate.
pub fn with_part_shifted(plan: Plan, by: Vector) -> Plan {
  bounds = plan.outline.bounds()
  shift = Vector {
    x: by.x.round().clamp(-bounds.from.x, F64(plate.width) - bounds.to.x),
    y: by.y.round().clamp(-bounds.from.y, F64(plate.height) - bounds.to.y),
  }

  corners = plan.outline.corners.map(corner => outline.Corner {
    ..corner,
    at: (Vector.of(corner.at) + shift).snapped(),
  })

  with_outline(plan, Outline(corners), shift: shift)
}

// Changes the part's shape, and has each piece follow its edge. `shift` is how far the part as a
// whole has moved.
pub fn with_outline(plan: Plan, outline: Outline, shift: Vector = Vector {}) -> Plan {
  claim if succeeds {
    result.outline == outline and result.callouts == plan.callouts
  }

  // If the pieces can all be in their new places and their old holes, then they are.
  claim if succeeds {
    every other: Plan {
      if has_same_places(other, result) and has_same_holes(other, plan) {
        has_same_holes(result, plan)
      }
    }
  }

  probes = plan.probes.map(probe => match probe {
    :on_edge(spot) => Probe.on_edge(follow(plan, spot, outline, shift, margin: 1))
    :bore(center) => Probe.bore((Vector.of(center) + shift).snapped())
  })

  stops = plan.stops.map(stop => Stop {
    ..stop,
    spot: follow(plan, stop.spot, outline, shift, corner_margin),
  })

  clamp =
    plan.clamp.map(it => Clamp { ..it, spot: follow(plan, it.spot, outline, shift, corner_margin) })

  // Such a plan has just these pieces, so they aren't refused.
  prove every other: Plan {
    if other.stops.size == stops.size
        and (every index, stop in other.stops { stop.spot == stops[index].spot })
        and has_same_holes(other, plan) {
      identical(other.stops, stops)
    }
  }

  Plan(outline, stops, clamp, probes, plan.callouts) catch Misfit(_) {
    rebolted(Plan(outline, probes: probes, callouts: plan.callouts), stops, clamp)
  }
}

// Puts the pieces round a bare part, with as few as possible in other holes than their own.
fn rebolted(bare: Plan, stops: [Stop], clamp: Clamp?) -> Plan {
  holes = holes_with_fewest_changes(bare, stops, clamp)
  Plan(
    bare.outline,
    List.filled_by(stops.size, index => Stop { ..stops[index], hole: holes[index] }),
    clamp.map(it => Clamp { ..it, hole: holes[stops.size] }),
    bare.probes,
    bare.callouts,
  )
}

// Holes for the first few pieces, and the room that those pieces take when they're bolted there.
data Bolting { holes: List<Hole> = [], taken: List<Capsule> = [], changes: Int = 0 }

// A hole for each stop, and then the clamp. Where there's a choice, an earlier piece picks first.
fn holes_with_fewest_changes(bare: Plan, stops: [Stop], clamp: Clamp?) -> List<Hole> {
  var mountings =
    List.filled_by(stops.size, i => (Piece.stop(i), stops[i].head(bare.outline), stops[i].hole))
  if clamp is some(it) { mountings.push((:clamp, it.head(bare.outline), it.hole)) }

  // An arm reaches only a few holes, so every way can be tried.
  var ways: List<Bolting> = [Bolting {}]
  for (piece, head, own) in mountings {
    holes = bare.ranked_holes(piece, head, own).sorted_by(hole => hole != own)
    ways = ways.flat_map(way => holes.filter_map(hole => way.with_piece(head, hole, own)))
    if ways.is_empty() { fail Misfit.no_room(piece) }
  }

  ways.min_by(way => way.changes)?.holes else panic("Each piece has been left a way.")
}

fn Bolting.with_piece(self, head: Head, hole: Hole, own: Hole) -> Bolting? {
  footprint = head.bolted_to(hole)
  if overlap(footprint, @taken) { return none }
  changes = if hole == own { @changes } else { @changes + 1 }
  Bolting { holes: @holes + [hole], taken: @taken + footprint, changes }
}

spec fn has_same_places(plan: Plan, other: Plan) -> Bool {
  plan.outline == other.outline
    and plan.stops.size == other.stops.size
    and (every index, stop in plan.stops { stop.spot == other.stops[index].spot })
    and plan.clamp?.spot == other.clamp?.spot
    and plan.clamp?.lean == other.clamp?.lean
}

spec fn has_same_holes(plan: Plan, other: Plan) -> Bool {
  plan.stops.size == other.stops.size
    and (every index, stop in plan.stops { stop.hole == other.stops[index].hole })
    and plan.clamp?.hole == other.clamp?.hole
}

// The spot on the new outline that takes the place of this one.
fn follow(plan: Plan, spot: Spot, outline: Outline, shift: Vector, margin: Size) -> Spot {
  at = plan.outline.position(spot) + shift
  if outline.edge_count() == plan.outline.edge_count() {
    return outline.spot_on(spot.edge, at, margin)
  }

  // Adding or removing a corner gives the edges new numbers, but each keeps at least one of its
  // ends.
  was = plan.outline.edge(spot.edge)
  edge = List
    .filled_by(outline.edge_count(), edge => edge)
    .filter(edge => outline.edge(edge).from == was.from or outline.edge(edge).to == was.to)
    .min_by(edge => outline.edge(edge).distance_to(at).ordered_bits())
  outline.spot_on(edge else panic("Corners come and go one at a time."), at, margin)
}
