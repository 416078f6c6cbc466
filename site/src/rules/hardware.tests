import ./outline
import ./shapes { block, corners_at, elbow }

// This is at (150, 80), in the block's bottom edge. The holes below it are in column 7.
const underneath = Spot { edge: 0, along: 50 }

fn fits_block(column: plate.Column, row: plate.Row) -> Bool {
  stop_head(block(), underneath).fits(Hole { column, row }, block())
}

test "a stop's hole has to be within reach of its arm, and out from under the part" {
  expect fits_block(7, 2) and fits_block(8, 3)
  expect not fits_block(7, 3)  // It's 7 from the pin.
  expect not fits_block(7, 1)  // It's 47 from the pin.
  expect not fits_block(7, 4)  // It's under the part.
}

test "a stop doesn't fit so far into a corner that it touches the next edge" {
  hole = Hole { column: 7, row: 5 }
  expect stop_head(elbow(), Spot { edge: 2, along: 116 }).fits(hole, elbow())
  expect not stop_head(elbow(), Spot { edge: 2, along: 117 }).fits(hole, elbow())
}

test "a stop blocks the probe with its pin, and also with its arm" {
  stop = Stop { spot: underneath, hole: Hole { column: 8, row: 3 } }
  blocked = [30, 42, 44, 50, 62, 78, 80].map(along => {
    blocks(stop.footprint(block()), :on_edge(Spot { edge: 0, along }), block())
  })

  expect blocked == [false, false, true, true, true, true, false]
}

test "a stop blocks a bore that's close to its edge" {
  footprint = Stop { spot: underneath, hole: Hole { column: 7, row: 2 } }.footprint(block())
  expect blocks(footprint, :bore(Point { x: 150, y: 88 }), block())
  expect not blocks(footprint, :bore(Point { x: 150, y: 90 }), block())
}

test "a push acts where its head is drawn, and the way that it's aimed" (
  points: [(plate.X, plate.Y); 3],
  along: u8,
  lean: Lean,
) {
  part = Outline(corners_at(points)) catch outline.Flaw(_) { return }
  spot = Spot { edge: 1, along: min(Int(along), part.edge(1).length().to_int_clamped(0, 400)) }
  (head, push) = (clamp_head(part, spot, lean), push_at(part, spot, lean))
  force = Vector { x: F64(push.x), y: F64(push.y) }
  expect force.unit().distance_to(head.aim) < 0.0001
  expect F64(push.moment).is_near(head.tip.cross(force), force.length() / 200.0)
}
