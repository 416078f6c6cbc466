// Adding a piece to a plan, either where it's pointed at or wherever there's room.
import ./datums
import ./hardware { Lean, Probe, push_at }
import ./loads
import ./moves { margin_for }
import ./outline { Datum, Spot }
import ./plan { Misfit, Piece, Plan }
import ./plate { Point }
import ./review
import ./statics
import ./suggest
import ./vector { Vector }

// How near to an edge a press has to be, from outside the part and from inside it.
const reach_outside = 24.0
const reach_inside = 6.0

pub type Kind = stop | clamp | probe

// Why the page can't add a stop on this datum, or on the edges that have no letter.
pub type NoPlace = none_smooth(Datum?) | none_fit(Datum?)

// The piece that adding one of this kind would make.
pub fn next_piece(plan: Plan, kind: Kind) -> Piece {
  match kind {
    :stop => :stop(plan.stops.size)
    :clamp => :clamp
    :probe => :probe(plan.probes.size)
  }
}

// Whether a press here is meant for the part, and not for the plate round it.
pub fn is_near_part(plan: Plan, point: Vector) -> Bool {
  plan.outline.contains(point) or plan.outline.distance_to(point) <= reach_outside
}

// A new piece goes against the nearest edge, except that a point well inside the part is a bore.
pub fn added_at(plan: Plan, kind: Kind, point: Vector) -> Plan {
  if kind == :probe
      and plan.outline.contains(point)
      and plan.outline.distance_to(point) > reach_inside {
    return plan.with_probe(plan.probes.size, :bore(point.snapped()))
  }

  piece = next_piece(plan, kind)
  put_at(
    plan,
    piece,
    plan.outline.spot_on(plan.outline.nearest_edge(point), point, margin_for(piece)),
  )
}

// Moves or adds a piece. A clamp that's new is aimed as well as it can be.
pub fn put_at(plan: Plan, piece: Piece, spot: Spot) -> Plan {
  claim if succeeds { result.outline == plan.outline }
  claim if succeeds and piece is not :probe(_) { result.probes == plan.probes }
  claim if succeeds and piece == :clamp {
    result.clamp?.spot == spot and result.stops == plan.stops
  }

  claim if succeeds and piece is :stop(index) and index <= plan.stops.size {
    result.stops.get(index)?.spot == spot and result.clamp == plan.clamp
  }

  if piece == :clamp {
    plan.with_clamp(spot, lean_at(plan, spot))
  } else {
    plan.with_piece_at(piece, spot)
  }
}

pub fn lean_at(plan: Plan, spot: Spot) -> Lean {
  plan.clamp?.lean else best_lean(plan, spot) else 0
}

const leans: List<Lean> = [
  0, -5, 5, -10, 10, -15, 15, -20, 20, -25, 25, -30, 30, -35, 35, -40, 40, -45, 45,
]

// Of the leans that pass, the one that presses the least pressed stop hardest. It's a multiple of 5
// if any of those passes, and none if no lean does.
pub fn best_lean(plan: Plan, spot: Spot) -> Lean? {
  claim if result is some(lean) {
    review.has_margin(plan.outline, review.stop_spots(plan), spot, lean)
  }

  stops = review.stop_pushes(plan)
  holding = leans.filter(lean => statics.holds(stops, push_at(plan.outline, spot, lean)))

  // A lean that passes also holds 2 degrees either way, so it's that near to one of these.
  best_among(holding, plan, spot) else best_among(holding.flat_map(leans_beside), plan, spot)
}

fn leans_beside(lean: Lean) -> List<Lean> { [-2, -1, 1, 2].filter_map(by => Lean.of(lean + by)) }

fn best_among(choices: [Lean], plan: Plan, spot: Spot) -> Lean? {
  if choices.is_empty() { return none }
  stops = review.stop_pushes(plan)
  ranked = choices.sorted_by(lean => {
    clamp = push_at(plan.outline, spot, lean)
    least = [0, 1, 2].map(index => loads.share(stops, index, clamp)).min() else 0.0
    (-least).ordered_bits()
  })

  ranked.first_where(lean => review.has_margin(plan.outline, review.stop_spots(plan), spot, lean))
}

// For someone who has no pointer.
pub fn added_anywhere(plan: Plan, kind: Kind) -> Plan {
  // The page chooses the place, so this is a suggestion.
  claim if succeeds and kind == :stop { has_fit_stop_added(result, plan) }

  claim if succeeds and kind == :clamp {
    result.outline == plan.outline
      and result.probes == plan.probes
      and result.stops == plan.stops
      and suggest.clamp_leaves_probe_room(result)
  }

  if kind == :stop { return with_stop_anywhere(plan) }

  piece = next_piece(plan, kind)
  var latest = Misfit.no_room(piece)
  for spot in open_spots(plan, piece, plan.outline.edge_numbers(), middle_first) {
    added = put_at(plan, piece, spot) catch Misfit(misfit) {
      latest = misfit
      continue
    }

    if kind == :probe or suggest.is_clamp_clear(added) { return added }
  }

  fail latest
}

// The new stop fills datum A, then B, and otherwise is on an edge with no letter.
spec fn has_fit_stop_added(added: Plan, plan: Plan) -> Bool {
  added.outline == plan.outline
    and added.probes == plan.probes
    and added.stops.last() is some(stop)
    and added.stops == plan.stops + [stop]
    and suggest.is_fit_to_suggest(stop, added)
    and added.outline.corners[stop.spot.edge].datum == datums.first_unfilled(plan)
}

fn with_stop_anywhere(plan: Plan) -> Plan {
  claim if succeeds { has_fit_stop_added(result, plan) }

  if plan.stops.size == 3 { fail Misfit.too_many_stops }
  (piece, datum) = (next_piece(plan, :stop), datums.first_unfilled(plan))
  edges = plan.outline.smooth_edges(datum)
  if edges.is_empty() { fail NoPlace.none_smooth(datum) }

  // Datum A's stops are tried near its ends first, wherever its other stop is. A short datum may
  // only have room beside another piece.
  usual = open_spots(plan, piece, edges, if datum == Datum.a { ends_first } else { middle_first })
  for spot in usual + edges.flat_map(edge => plan.outline.spots(edge, margin_for(piece))) {
    added = put_at(plan, piece, spot) catch Misfit(_) { continue }
    if suggest.is_well_placed(added.stops[plan.stops.size], added) { return added }
  }

  fail NoPlace.none_fit(datum)
}

// These are in eighths of an edge.
const middle_first: List<Int> = [4, 2, 6, 1, 7, 3, 5]
const ends_first: List<Int> = [1, 7, 2, 6, 3, 5, 4]

// The spots at each of these eighths that have no piece beside them, from the longest edge down.
fn open_spots(plan: Plan, piece: Piece, edges: [Size], eighths: [Int]) -> List<Spot> {
  claim every spot in result { edges.has(spot.edge) }

  longest_first = edges.sorted_by(edge => -plan.outline.whole_length(edge))
  var spots = List<Spot>()
  for eighth in eighths {
    for edge in longest_first {
      side = plan.outline.edge(edge)
      spot =
        plan.outline.spot_on(edge, side.at(side.length() * F64(eighth) / 8.0), margin_for(piece))
      if not is_taken(plan, plan.outline.position(spot)) { spots.push(spot) }
    }
  }

  spots
}

// A bore goes over whichever hole of the plate is deepest inside the part and still free. If the
// part is too narrow there, it goes in the first place that has room.
pub fn with_bore_anywhere(plan: Plan) -> Plan {
  free = plate.holes.map(hole => hole.center()).filter(center => has_room_for_bore(plan, center))
  center = free.max_by(center => plan.outline.distance_to(Vector.of(center)).ordered_bits())
    else first_room_for_bore(plan)
    else fail Misfit.no_room(next_piece(plan, :probe))
  plan.with_probe(plan.probes.size, :bore(center))
}

fn first_room_for_bore(plan: Plan) -> Point? {
  (low, high) = (plan.outline.bounds().from.snapped(), plan.outline.bounds().to.snapped())
  for x in low.x..=high.x {
    for y in low.y..=high.y {
      if has_room_for_bore(plan, Point { x, y }) { return Point { x, y } }
    }
  }

  none
}

fn has_room_for_bore(plan: Plan, center: Point) -> Bool {
  Probe.bore(center).is_on(plan.outline) and not is_taken(plan, Vector.of(center))
}

fn is_taken(plan: Plan, point: Vector) -> Bool {
  plan.pieces().any(piece => moves.position_of(plan, piece).distance_to(point) < 10.0)
}
