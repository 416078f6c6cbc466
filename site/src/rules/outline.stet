// The shape of a part, and places along its edges.
import json { Json }
import ./plate { Point }
import ./vector { Segment, Vector }

pub const most_corners = 60

// The outline never comes nearer to itself than this, which also keeps it from crossing itself.
const least_thickness = 2.0

// The edges by which the part's drawing locates it, and how many stops have to be on each.
pub table Datum | letter: Str | stops: Size {
  a             | "A"         | 2
  b             | "B"         | 1
}

pub Datum is Json

// `is_rough` and `datum` are about the edge from this corner to the next.
pub data Corner is Json { at: Point, is_rough: Bool = false, datum: Datum? = none }

// A place on an edge, as a distance from the corner where that edge starts.
pub data Spot is Json { edge: Size, along: Size }

pub type Flaw = too_few_corners | too_many_corners | touches_itself

// The corners go counterclockwise, so the part is on the left of each edge.
pub type Outline { pub readonly corners: List<Corner> }
  claim 3 <= @corners.size <= most_corners
  claim is_simple(@corners) and is_counterclockwise(@corners)
  // This follows from being simple, and is said in whole numbers so that proofs can use it.
  claim has_no_empty_edge(@corners)

pub Outline is Json

// The corners may have been drawn in either direction.
pub fn Outline.new(corners: [Corner]) -> Outline {
  if corners.size < 3 { fail Flaw.too_few_corners }
  if corners.size > most_corners { fail Flaw.too_many_corners }
  Outline.exactly(if is_counterclockwise(corners) { corners } else { reversed(corners) })
}

// This keeps the edges' numbers, so it refuses a part that has been turned inside out.
fn Outline.exactly(corners: [Corner]) -> Outline {
  claim if succeeds { result.corners == corners }

  if corners.size < 3 { fail Flaw.too_few_corners }
  if corners.size > most_corners { fail Flaw.too_many_corners }
  if not is_simple(corners) or not is_counterclockwise(corners) { fail Flaw.touches_itself }
  if not has_no_empty_edge(corners) { fail Flaw.touches_itself }
  Outline { corners }
}

fn reversed(corners: [Corner]) -> List<Corner> {
  count = corners.size
  List.filled_by(count, i => Corner {
    ..corners[count - 1 - i],
    at: corners[(count - i) % count].at,
  })
}

fn edge_of(corners: [Corner], index: Size) -> Segment {
  Segment {
    from: Vector.of(corners[index].at),
    to: Vector.of(corners[(index + 1) % corners.size].at),
  }
}

fn has_no_empty_edge(corners: [Corner]) -> Bool {
  claim result == every index in 0..corners.size {
    corners[index].at != corners[(index + 1) % corners.size].at
  }

  for index, corner in corners {
    if corner.at == corners[(index + 1) % corners.size].at { return false }
  }

  true
}

fn is_counterclockwise(corners: [Corner]) -> Bool {
  var twice_area = 0.0
  for index in 0..corners.size {
    edge = edge_of(corners, index)
    twice_area += edge.from.cross(edge.to)
  }

  twice_area > 0.0
}

// What's wrong with an outline that's still being drawn, and so lacks its last edge.
pub fn flaw_so_far(corners: [Corner]) -> Flaw? {
  if corners.size > most_corners { return :too_many_corners }
  if is_simple(corners, is_closed: false) { none } else { :touches_itself }
}

fn is_simple(corners: [Corner], is_closed: Bool = true) -> Bool {
  count = if is_closed { corners.size } else { corners.size - 1 }
  for later in 1..count {
    for earlier in 0..later {
      (a, b) = (edge_of(corners, earlier), edge_of(corners, later))
      gap = if earlier + 1 == later {
        gap_beside_corner(a, b)
      } else if is_closed and earlier == 0 and later + 1 == count {
        gap_beside_corner(b, a)
      } else {
        a.gap_to(b)
      }

      if gap < least_thickness { return false }
    }
  }

  true
}

// Neighboring edges share a corner, so it's only their other ends that have to keep away.
fn gap_beside_corner(before: Segment, after: Segment) -> F64 {
  min(before.distance_to(after.to), after.distance_to(before.from))
}

pub fn Outline.edge_count(self) -> Size { @corners.size }
pub fn Outline.edge_numbers(self) -> List<Size> { List.filled_by(@edge_count(), edge => edge) }
pub fn Outline.edge(self, index: Size) -> Segment { edge_of(@corners, index) }
pub fn Outline.edges(self) -> List<Segment> { List.filled_by(@edge_count(), index => @edge(index)) }
pub fn Outline.is_rough(self, edge: Size) -> Bool { @corners[edge].is_rough }
pub fn Outline.datum(self, edge: Size) -> Datum? { @corners[edge].datum }
pub fn Outline.inward(self, edge: Size) -> Vector { @edge(edge).direction().left() }
pub fn Outline.position(self, spot: Spot) -> Vector { @edge(spot.edge).at(F64(spot.along)) }

pub fn Outline.rough_edges(self) -> List<Segment> {
  claim every index, corner in @corners {
    if corner.is_rough {
      any edge in result { identical(edge, side_from(self, index)) }
    }
  }

  claim result.size == @corners.count(corner => corner.is_rough)

  var rough = List<Segment>()
  for index, corner in @corners {
    if corner.is_rough { rough.push(@edge(index)) }
  }

  rough
}

// The edges that aren't rough and have this letter, or that have none.
pub fn Outline.smooth_edges(self, datum: Datum?) -> List<Size> {
  claim every edge in result { edge < @corners.size and @corners[edge].datum == datum }

  @edge_numbers().filter(edge => not @is_rough(edge) and @datum(edge) == datum)
}

// The edge from a corner to the next. Claims use this, so that they don't share a slip in `edge`.
pub spec fn side_from(outline: Outline, index: Size) -> Segment {
  require index < outline.corners.size

  next = if index + 1 < outline.corners.size { index + 1 } else { 0 }
  Segment { from: Vector.of(outline.corners[index].at), to: Vector.of(outline.corners[next].at) }
}

// The furthest that a spot can be along an edge.
pub fn Outline.whole_length(self, edge: Size) -> Size {
  @edge(edge).length().to_int_clamped(0, 1000)
}

pub fn Outline.has_spot(self, spot: Spot) -> Bool {
  spot.edge < @edge_count() and spot.along <= @whole_length(spot.edge)
}

// A ray from a point that's inside crosses the outline an odd number of times.
pub fn Outline.contains(self, point: Vector) -> Bool {
  crossings = @edges().count(edge => {
    (low, high) = if edge.from.y < edge.to.y { (edge.from, edge.to) } else { (edge.to, edge.from) }
    low.y <= point.y < high.y and (high - low).cross(point - low) > 0.0
  })

  crossings % 2 == 1
}

pub fn Outline.nearest_edge(self, point: Vector) -> Size {
  var nearest = 0
  for index in 1..@edge_count() {
    if @edge(index).distance_to(point) < @edge(nearest).distance_to(point) { nearest = index }
  }

  nearest
}

pub fn Outline.distance_to(self, point: Vector) -> F64 {
  @edge(@nearest_edge(point)).distance_to(point)
}

// The first and last places along an edge. They're `margin` from the corners if it's long enough.
pub fn Outline.span(self, edge: Size, margin: Size) -> (Size, Size) {
  length = @whole_length(edge)
  room = min(margin, length / 2)
  (room, length - room)
}

// Every place along an edge, from the first to the last.
pub fn Outline.spots(self, edge: Size, margin: Size) -> List<Spot> {
  claim every spot in result { spot.edge == edge }

  (first, last) = @span(edge, margin)
  List.filled_by(last - first + 1, index => Spot { edge, along: first + index })
}

// The spot of an edge that's nearest to a point.
pub fn Outline.spot_on(self, edge: Size, point: Vector, margin: Size = 0) -> Spot {
  (first, last) = @span(edge, margin)
  Spot { edge, along: @edge(edge).nearest(point).round().to_int_clamped(first, last) }
}

pub fn Outline.bounds(self) -> Segment { Segment.around(@edges().map(edge => edge.from)) }
pub fn Outline.middle(self) -> Vector { (@bounds().from + @bounds().to) / 2.0 }

pub fn Outline.with_rough_toggled(self, edge: Size) -> Outline {
  var corners = @corners
  corners[edge].is_rough = not corners[edge].is_rough
  Outline.exactly(corners)
}

pub fn Outline.with_datum(self, edge: Size, datum: Datum?) -> Outline {
  var corners = @corners
  corners[edge].datum = datum
  Outline.exactly(corners)
}

pub fn Outline.with_corner_moved(self, index: Size, to: Point) -> Outline {
  var corners = @corners
  corners[index].at = to
  Outline.exactly(corners)
}

// Both halves of a rough edge are rough, and both halves of a datum have its letter.
pub fn Outline.with_edge_split(self, edge: Size, at: Point) -> Outline {
  var corners = @corners
  corners.insert(edge + 1, Corner { ..@corners[edge], at })
  Outline.exactly(corners)
}

// The edge that takes the place of two is rough if either of them was, and has a letter only if
// both had it.
pub fn Outline.without_corner(self, index: Size) -> Outline {
  var corners = @corners
  before = @edge_before(index)
  if @is_rough(index) { corners[before].is_rough = true }
  if @datum(index) != @datum(before) { corners[before].datum = none }
  _ = corners.remove(index)
  Outline.exactly(corners)
}

// The letters that removing this corner would drop.
pub fn Outline.letters_lost_with(self, corner: Size) -> List<Datum> {
  sides = [@datum(@edge_before(corner)), @datum(corner)]
  Datum.all.filter(datum => sides.count(side => side == datum) == 1)
}

fn Outline.edge_before(self, corner: Size) -> Size { (corner + @edge_count() - 1) % @edge_count() }
