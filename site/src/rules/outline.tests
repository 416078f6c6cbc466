import ./shapes { block, corners_at, elbow, letters }

fn rough_edges(outline: Outline) -> List<Bool> { outline.corners.map(corner => corner.is_rough) }

test "an outline that's drawn clockwise is turned round, and keeps its rough edge" {
  drawn = corners_at([(100, 80), (100, 160), (220, 160), (220, 80)], rough: [0])
  expect Outline(drawn) == block(rough: [3])
  expect block().inward(0) == Vector { x: 0.0, y: 1.0 }
}

test "an outline can't cross, touch or double back on itself" {
  expect Outline(corners_at([(0, 0), (50, 50), (50, 0), (0, 60)])) fails Flaw.touches_itself
  expect Outline(corners_at([(0, 0), (50, 0), (100, 0)])) fails Flaw.touches_itself
  expect Outline(corners_at([(0, 0), (50, 0), (50, 0), (0, 50)])) fails Flaw.touches_itself
  expect Outline(corners_at([
    (0, 0), (90, 0), (90, 50), (45, 0), (0, 50),
  ])) fails Flaw.touches_itself
  expect Outline(corners_at([(0, 0), (50, 0)])) fails Flaw.too_few_corners
}

test "a corner can't be dragged through the far side" {
  triangle = Outline(corners_at([(100, 100), (200, 100), (150, 150)]))
  expect triangle.with_corner_moved(2, Point { x: 150, y: 50 }) fails Flaw.touches_itself
  expect triangle.without_corner(0) fails Flaw.too_few_corners
}

test "the notch of an L is outside it" {
  expect elbow().contains(Vector { x: 90.0, y: 100.0 })
  expect not elbow().contains(Vector { x: 160.0, y: 140.0 })
  expect not elbow().contains(Vector { x: 20.0, y: 100.0 })
}

test "a spot keeps its margin from the corners" {
  near_corner = Vector { x: 219.0, y: 70.0 }
  expect block().nearest_edge(near_corner) == 0
  expect block().spot_on(0, near_corner, margin: 4) == Spot { edge: 0, along: 116 }
}

test "splitting and joining edges never loses a rough mark" {
  split = block(rough: [0]).with_edge_split(0, Point { x: 150, y: 70 })
  expect rough_edges(split) == [true, true, false, false, false]
  expect rough_edges(block(rough: [0]).without_corner(0)) == [false, false, true]
  expect rough_edges(block(rough: [1]).without_corner(1)) == [true, false, false]
}

test "each edge that's marked is among the rough edges, including the one that closes the outline" {
  edge = each(0..4)
  corners = [(100.0, 80.0), (220.0, 80.0), (220.0, 160.0), (100.0, 160.0), (100.0, 80.0)]
  expect block(rough: [edge]).rough_edges().map(it => [(it.from.x, it.from.y), (it.to.x, it.to.y)])
    == [[corners[edge], corners[edge + 1]]]
  expect block().with_rough_toggled(edge) == block(rough: [edge])
}

test "an outline that's drawn clockwise keeps whichever edge was marked" {
  edge = each(0..6)
  drawn = corners_at([(60, 60), (60, 180), (120, 180), (120, 100), (240, 100), (240, 60)], [edge])
  expect Outline(drawn) == elbow(rough: [5 - edge])
}

test "a part is at least 2 mm thick" {
  expect Outline(corners_at([(0, 0), (50, 0), (50, 2), (0, 2)])) succeeds
  expect Outline(corners_at([(0, 0), (50, 0), (50, 1), (0, 1)])) fails Flaw.touches_itself
}

test "a point that's level with a corner is on the right side of the outline" {
  diamond = Outline(corners_at([(100, 50), (150, 100), (100, 150), (50, 100)]))
  expect [20.0, 100.0, 180.0].map(x => diamond.contains(Vector { x, y: 100.0 }))
    == [false, true, false]
  expect not diamond.contains(Vector { x: 20.0, y: 150.0 })
}

test "an edge has one letter at most, which can be cleared, and it may be rough too" {
  marked = block(rough: [0]).with_datum(0, :a).with_datum(2, :a).with_datum(3, :b)
  expect letters(marked) == "A-AB" and marked.is_rough(0)
  expect letters(marked.with_datum(0, :b).with_datum(2, none)) == "B--B"
  expect letters(marked.with_rough_toggled(0)) == "A-AB"
}

test "both halves of a datum have its letter" {
  marked = block().with_datum(0, :a).with_datum(3, :b)
  expect letters(marked.with_edge_split(0, Point { x: 160, y: 80 })) == "AA--B"
  expect letters(marked.with_edge_split(1, Point { x: 220, y: 99 })) == "A---B"
  expect letters(marked.with_edge_split(3, Point { x: 100, y: 99 })) == "A--BB"
}

test "removing a corner keeps a letter only if both edges had it, and tells which were dropped" (
  before: Datum?,
  after: Datum?,
) {
  (corner, edge_before, joined) = each((0, 3, 2), (1, 0, 0), (3, 2, 2))
  marked = block().with_datum(edge_before, before).with_datum(corner, after)
  expect marked.without_corner(corner) == block()
    .without_corner(corner)
    .with_datum(joined, if before == after { before } else { none })
  expect marked.letters_lost_with(corner)
    == Datum.all.filter(datum => before != after and (before == datum or after == datum))
}

test "an outline that's drawn clockwise keeps its letters" {
  var drawn = corners_at([(100, 80), (100, 160), (220, 160), (220, 80)])
  drawn[0].datum = :b
  expect letters(Outline(drawn)) == "---B"
}
