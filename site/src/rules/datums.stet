// Whether a plan's stops are on the edges that the part's drawing locates it by.
import ./outline { Datum, Outline }
import ./plan { Plan }

// The letters that any edge has.
pub fn marked(outline: Outline) -> List<Datum> {
  Datum.all.filter(datum => is_marked(outline, datum))
}

fn is_marked(outline: Outline, datum: Datum) -> Bool {
  outline.corners.any(corner => corner.datum == datum)
}

// The letter of each stop's edge in a layout that's on its datums: A, then B, and then none.
pub fn wanted(outline: Outline) -> List<Datum?> {
  lettered = marked(outline).flat_map(datum => List.filled(datum.stops, some(datum)))
  List.filled_by(3, index => lettered.get(index) else none)
}

// The datums that no stop can be suggested for, since all their edges are rough.
pub fn all_rough(outline: Outline) -> List<Datum> {
  marked(outline).filter(datum => outline.smooth_edges(datum).is_empty())
}

pub fn stops_on(plan: Plan, datum: Datum) -> Size {
  plan.stops.count(stop => plan.outline.datum(stop.spot.edge) == datum)
}

pub fn are_met(plan: Plan) -> Bool {
  claim never panics
  claim result == is_on_datums(plan)

  Datum.all.all(datum => not is_marked(plan.outline, datum) or stops_on(plan, datum) == datum.stops)
}

// If any edge is A, exactly two stops are on A edges. If any is B, exactly one is on a B edge.
pub spec fn is_on_datums(plan: Plan) -> Bool {
  corners = plan.outline.corners
  on_a = plan.stops.count(stop => corners[stop.spot.edge].datum == Datum.a)
  on_b = plan.stops.count(stop => corners[stop.spot.edge].datum == Datum.b)
  (if any corner in corners { corner.datum == Datum.a } { on_a == 2 })
    and (if any corner in corners { corner.datum == Datum.b } { on_b == 1 })
}
