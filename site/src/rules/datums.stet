// Whether a plan's stops are on the edges that the part's drawing locates it by.
import ./outline { Datum, Outline }
import ./plan { Plan }

// The letters that any edge has.
pub fn marked(outline: Outline) -> List<Datum> {
  Datum.all.filter(datum => is_marked(outline, datum))
}

fn is_marked(outline: Outline, datum: Datum) -> Bool {
  outline.corners.any(corner => corner.datum == datum)
}

// The letter of each stop's edge in a layout that's on its datums: A, then B, and then none.
fn wanted(outline: Outline) -> List<Datum?> {
  lettered = marked(outline).flat_map(datum => List.filled(datum.stops, some(datum)))
  List.filled_by(3, index => lettered.get(index) else none)
}

// The letters that are left for the stops that a plan lacks. It's none if no more stops could put
// it on its datums.
pub fn still_wanted(plan: Plan) -> List<Datum?>? {
  var left = wanted(plan.outline)
  for stop in plan.stops {
    _ = left.remove(try left.find(plan.outline.datum(stop.spot.edge)))
  }

  left
}

// The datums that no stop can be suggested for, since all their edges are rough.
pub fn all_rough(outline: Outline) -> List<Datum> {
  marked(outline).filter(datum => outline.smooth_edges(datum).is_empty())
}

pub fn stops_on(plan: Plan, datum: Datum) -> Size {
  plan.stops.count(stop => plan.outline.datum(stop.spot.edge) == datum)
}

// The first datum that's short of stops, if any is.
pub fn first_unfilled(plan: Plan) -> Datum? {
  claim (result == Datum.a) == (has_letter(plan, :a) and count_on(plan, :a) < 2)
  claim (result == Datum.b)
    == (result != Datum.a and has_letter(plan, :b) and count_on(plan, :b) == 0)

  Datum.all.first_where(
    datum => is_marked(plan.outline, datum) and stops_on(plan, datum) < datum.stops
  )
}

pub fn are_met(plan: Plan) -> Bool {
  claim never panics
  claim result == is_on_datums(plan)

  Datum.all.all(datum => not is_marked(plan.outline, datum) or stops_on(plan, datum) == datum.stops)
}

// If any edge is A, exactly two stops are on A edges. If any is B, exactly one is on a B edge.
pub spec fn is_on_datums(plan: Plan) -> Bool {
  (if has_letter(plan, :a) { count_on(plan, :a) == 2 })
    and (if has_letter(plan, :b) { count_on(plan, :b) == 1 })
}

spec fn has_letter(plan: Plan, datum: Datum) -> Bool {
  any corner in plan.outline.corners { corner.datum == datum }
}

spec fn count_on(plan: Plan, datum: Datum) -> Int {
  plan.stops.count(stop => plan.outline.corners[stop.spot.edge].datum == datum)
}
