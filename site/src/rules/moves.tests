import ./plate
import ./shapes { nested_block }

test "a stop can be picked up by its bolt, and keeps its offset from the pointer" {
  bolt = Vector { x: 132.0, y: 50.0 }
  expect piece_at(nested_block(), bolt, 2.0) == :stop(0)
  expect piece_at(nested_block(), Vector { x: 160.0, y: 50.0 }, 2.0) is none
  moved = dragged(nested_block(), :stop(0), bolt, Vector { x: 142.0, y: 55.0 })
  expect moved.stops[0].spot == Spot { edge: 0, along: 40 }
}

test "a stop follows the pointer to another edge" {
  moved =
    dragged(nested_block(), :stop(0), Vector { x: 130.0, y: 77.0 }, Vector { x: 230.0, y: 110.0 })
  expect moved.stops[0].spot == Spot { edge: 1, along: 30 }
}

test "an arrow key takes a stop round a corner, and over another stop" {
  at_end = slid_to(nested_block(), :stop(1), 500)
  expect at_end.stops[1].spot == Spot { edge: 0, along: 116 }
  expect stepped(at_end, :stop(1), Vector { x: 1.0 }).stops[1].spot == Spot { edge: 1, along: 4 }
  expect stepped(at_end, :stop(1), Vector { y: 1.0 }) == at_end

  beside = slid_to(nested_block(), :stop(1), 37)
  expect stepped(beside, :stop(1), Vector { x: -1.0 }).stops[1].spot == Spot { edge: 0, along: 23 }
}

// Its ends are so near the rim that nothing fits against them.
fn wide_block(height: plate.Y) -> Plan {
  Plan(Outline(shapes.corners_at([(5, 40), (315, 40), (315, 40 + height), (5, 40 + height)])))
}

test "an arrow key takes the clamp past a long edge that has no room for it" {
  plan = wide_block(120).with_clamp(Spot { edge: 0, along: 306 }, 0)
  expect stepped(plan, :clamp, Vector { x: 1.0 }).clamp?.spot == Spot { edge: 2, along: 4 }
}

type Height = Int where 20 <= it <= 170

test "the arrow keys take a piece to every edge that has room for it" (height: Height) {
  set_time_limit(120s)
  piece = each(Piece.stop(0), Piece.clamp)
  var plan = wide_block(height).with_piece_at(piece, Spot { edge: 0, along: 300 })
  var edges = Set<Size>()
  for _ in 0..3 {
    spot = plan.spot_of(piece) else panic("It was placed.")
    edges.add(spot.edge)
    plan = stepped(plan, piece, plan.outline.edge(spot.edge).direction() * 10.0)
  }

  expect edges.has(0) and edges.has(2)
}
