// What a press or a drag does to the outline of a plan.
import ./outline { Outline }
import ./plan { Plan }
import ./plate { Point }
import ./vector { Vector }

pub fn corner_at(outline: Outline, point: Vector, slack: F64) -> Size? {
  edge = outline.nearest_edge(point)
  ends = [edge, (edge + 1) % outline.edge_count()]
  nearest = try ends.min_by(index => outline.edge(index).from.distance_to(point).ordered_bits())
  if outline.edge(nearest).from.distance_to(point) <= slack { nearest } else { none }
}

// A point that's nearly level with one of the guides, or nearly above it, is made exactly so.
pub fn lined_up(point: Vector, guides: [Point], slack: F64, step: F64 = 1.0) -> Point {
  snapped = point.snapped(step: step)
  Point {
    x: guides.first_where(guide => (F64(guide.x) - point.x).abs() <= slack)?.x else snapped.x,
    y: guides.first_where(guide => (F64(guide.y) - point.y).abs() <= slack)?.y else snapped.y,
  }
}

pub fn with_corner_at(plan: Plan, index: Size, at: Point) -> Plan {
  plan.with_outline(plan.outline.with_corner_moved(index, at))
}

// A corner lines up with its neighbors, so that it's easy to keep an edge square to the plate.
pub fn with_corner_dragged(plan: Plan, index: Size, by: Vector, slack: F64) -> Plan {
  (corners, count) = (plan.outline.corners, plan.outline.edge_count())
  neighbors = [corners[(index + 1) % count].at, corners[(index + count - 1) % count].at]
  with_corner_at(plan, index, lined_up(Vector.of(corners[index].at) + by, neighbors, slack))
}

// The new corner's index is one more than the edge's.
pub fn with_corner_added(plan: Plan, edge: Size, near: Vector) -> Plan {
  at = plan.outline.position(plan.outline.spot_on(edge, near)).snapped()
  plan.with_outline(plan.outline.with_edge_split(edge, at))
}

pub fn without_corner(plan: Plan, index: Size) -> Plan {
  plan.with_outline(plan.outline.without_corner(index))
}

// Moves the whole part and what's against it, as far as the rim of the plate.
pub fn with_part_shifted(plan: Plan, by: Vector) -> Plan {
  bounds = plan.outline.bounds()
  shift = Vector {
    x: by.x.round().clamp(-bounds.from.x, F64(plate.width) - bounds.to.x),
    y: by.y.round().clamp(-bounds.from.y, F64(plate.height) - bounds.to.y),
  }

  corners = plan.outline.corners.map(corner => outline.Corner {
    ..corner,
    at: (Vector.of(corner.at) + shift).snapped(),
  })

  plan.with_outline(Outline(corners), shift: shift)
}
