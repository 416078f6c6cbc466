import ./plate { Point }

// A position or a direction on the plate, in millimeters.
pub data Vector { x: F64 = 0.0, y: F64 = 0.0 }
pub Vector is vector

pub fn Vector.of(point: Point) -> Vector { Vector { x: F64(point.x), y: F64(point.y) } }
pub fn Vector.dot(self, other: Vector) -> F64 { @x * other.x + @y * other.y }
pub fn Vector.cross(self, other: Vector) -> F64 { @x * other.y - @y * other.x }
pub fn Vector.length(self) -> F64 { @dot(self).sqrt() }
pub fn Vector.distance_to(self, other: Vector) -> F64 { (other - self).length() }
pub fn Vector.degrees(self) -> F64 { @y.atan2(@x).to_degrees() }

// A quarter turn counterclockwise.
pub fn Vector.left(self) -> Vector { Vector { x: -@y, y: @x } }

// The angle is counterclockwise, in radians.
pub fn Vector.turned(self, angle: F64) -> Vector { self * angle.cos() + @left() * angle.sin() }

// A vector of zero has no direction, and stays zero.
pub fn Vector.unit(self) -> Vector {
  if @length() == 0.0 { self } else { self / @length() }
}

// The nearest point of the plate that's a whole number of steps from its corner.
pub fn Vector.snapped(self, step: F64 = 1.0) -> Point {
  Point {
    x: ((@x / step).round() * step).to_int_clamped(0, plate.width),
    y: ((@y / step).round() * step).to_int_clamped(0, plate.height),
  }
}

pub data Segment { from: Vector, to: Vector }

// The diagonal of the smallest upright box that holds the points.
pub fn Segment.around(points: [Vector]) -> Segment {
  var low = points[0], high = points[0]
  for point in points {
    low = Vector { x: min(low.x, point.x), y: min(low.y, point.y) }
    high = Vector { x: max(high.x, point.x), y: max(high.y, point.y) }
  }

  Segment { from: low, to: high }
}

pub fn Segment.length(self) -> F64 { @from.distance_to(@to) }
pub fn Segment.direction(self) -> Vector { (@to - @from).unit() }
pub fn Segment.at(self, along: F64) -> Vector { @from + @direction() * along }

// How far along the segment its nearest point to this one is.
pub fn Segment.nearest(self, point: Vector) -> F64 {
  (point - @from).dot(@direction()).clamp(0.0, @length())
}

// Looking for a hole calls this thousands of times, so it takes only one square root.
pub fn Segment.distance_to(self, point: Vector) -> F64 {
  (run, offset) = (@to - @from, point - @from)
  reach = offset.dot(run)
  if reach <= 0.0 { return offset.length() }
  (offset - run * min(reach / run.dot(run), 1.0)).length()
}

// The shortest distance between two segments, which is zero if they cross.
pub fn Segment.gap_to(self, other: Segment) -> F64 {
  if @splits(other) and other.splits(self) { return 0.0 }
  min(
    min(@distance_to(other.from), @distance_to(other.to)),
    min(other.distance_to(@from), other.distance_to(@to)),
  )
}

// Whether the other segment's ends are on opposite sides of this one's line.
fn Segment.splits(self, other: Segment) -> Bool {
  run = @to - @from
  run.cross(other.from - @from) * run.cross(other.to - @from) < 0.0
}
