// Small coordinates make segments that cross, overlap and have no length.
type Small = Int where 0 <= it <= 6

fn segment(ends: [Small; 4]) -> Segment {
  Segment {
    from: Vector { x: F64(ends[0]), y: F64(ends[1]) },
    to: Vector { x: F64(ends[2]), y: F64(ends[3]) },
  }
}

test "the gap between two segments is what walking along both finds" (
  one: [Small; 4],
  two: [Small; 4],
) {
  (a, b) = (segment(one), segment(two))
  var least = 100.0
  for i in 0..=40 {
    for j in 0..=40 {
      between =
        a.from + (a.to - a.from) * (F64(i) / 40.0) - b.from - (b.to - b.from) * (F64(j) / 40.0)
      least = min(least, between.x.hypot(between.y))
    }
  }

  // Each walk takes steps of at most 0.22, and so passes within 0.11 of the nearest point.
  expect least - 0.22 <= a.gap_to(b) <= least + 0.000001
}

expect Vector { x: 12.6, y: -40.0 }.snapped(step: 5.0) == Point { x: 15, y: 0 }

test "a vector is turned counterclockwise, and keeps its length" {
  (degrees, x, y) = each((0.0, 4.0, 3.0), (90.0, -3.0, 4.0), (-30.0, 4.964, 0.598))
  turned = Vector { x: 4.0, y: 3.0 }.turned(degrees.to_radians())
  expect (turned.x.round_to(3), turned.y.round_to(3)) == (x, y)
}
