// What a press, a drag or an arrow key does to the pieces of a plan.
import ./hardware
import ./outline { Outline, Spot }
import ./plan { Misfit, Piece, Plan, corner_margin }
import ./vector { Vector }

// Where a piece touches the part.
pub fn position_of(plan: Plan, piece: Piece) -> Vector {
  if piece is :probe(index) { return plan.probes[index].position(plan.outline) }
  plan.outline.position(plan.spot_of(piece) else panic("Only a bore has no spot."))
}

// The piece that's under a point, or else the nearest one within `slack` of it.
pub fn piece_at(plan: Plan, point: Vector, slack: F64) -> Piece? {
  nearest = try plan.pieces().min_by(piece => distance_to(plan, piece, point).ordered_bits())
  if distance_to(plan, nearest, point) <= slack { nearest } else { none }
}

fn distance_to(plan: Plan, piece: Piece, point: Vector) -> F64 {
  shapes = match (piece, plan.mounting(piece)) {
    (_, some(mounting)) => mounting.footprint()
    (:probe(index), _) => [
      hardware.Capsule { ..plan.probes[index].path(plan.outline), radius: 3.0 },
    ]
    else => []
  }

  shapes.map(shape => shape.spine.distance_to(point) - shape.radius).min() else F64.infinity()
}

pub fn margin_for(piece: Piece) -> Size {
  if piece is :probe(_) { 1 } else { corner_margin }
}

// A piece slides along its edge as far as the pointer has gone, until the pointer is nearer to
// another edge than the one where it started. Then the piece goes to that edge.
pub fn dragged(plan: Plan, piece: Piece, from: Vector, to: Vector) -> Plan {
  carried = position_of(plan, piece) + (to - from)
  spot = plan.spot_of(piece) else return with_bore_at(plan, piece, carried)
  edge = plan.outline.nearest_edge(to)
  stays = edge == spot.edge or edge == plan.outline.nearest_edge(from)
  plan.with_piece_at(
    piece,
    if stays {
      plan.outline.spot_on(spot.edge, carried, margin_for(piece))
    } else {
      plan.outline.spot_on(edge, to, margin_for(piece))
    },
  )
}

pub fn with_bore_at(plan: Plan, piece: Piece, center: Vector) -> Plan {
  :probe(index) = piece else panic("Only a point to measure can be a bore.")
  plan.with_probe(index, :bore(center.snapped()))
}

// Moves a piece whichever way along its edge is nearer to `step`. It goes round a corner, and jumps
// over a stretch where there's no room for it.
pub fn stepped(plan: Plan, piece: Piece, step: Vector) -> Plan {
  start = plan.spot_of(piece) else return with_bore_at(plan, piece, position_of(plan, piece) + step)
  agreement = plan.outline.edge(start.edge).direction().dot(step)
  if agreement == 0.0 { return plan }

  var spot = start
  once_round = plan.outline.edges().sum(edge => edge.length() + 1.0).to_int_clamped()
  for count in 1..=once_round {
    spot = next_spot(plan.outline, spot, agreement > 0.0, margin_for(piece))
    if F64(count) < step.length() { continue }
    return plan.with_piece_at(piece, spot) catch Misfit(_) { continue }
  }

  fail Misfit.no_room(piece)
}

fn next_spot(outline: Outline, spot: Spot, is_forward: Bool, margin: Size) -> Spot {
  along = if is_forward { spot.along + 1 } else { spot.along - 1 }
  if margin <= along <= outline.whole_length(spot.edge) - margin { return Spot { ..spot, along } }
  count = outline.edge_count()
  edge = (spot.edge + (if is_forward { 1 } else { count - 1 })) % count
  outline.spot_on(
    edge,
    if is_forward { outline.edge(edge).from } else { outline.edge(edge).to },
    margin,
  )
}

// Puts a piece at a distance along its edge, or as near to that as it's allowed to be.
pub fn slid_to(plan: Plan, piece: Piece, along: Int) -> Plan {
  spot = plan.spot_of(piece) else return plan
  point = plan.outline.edge(spot.edge).at(F64(along))
  plan.with_piece_at(piece, plan.outline.spot_on(spot.edge, point, margin_for(piece)))
}
