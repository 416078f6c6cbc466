import ./outline
import ./shapes { block, corners_at, elbow }

// This is at (150, 80), in the block's bottom edge. The holes below it are in column 7.
const underneath = Spot { edge: 0, along: 50 }

fn fits_block(column: plate.Column, row: plate.Row) -> Bool {
  stop_head(block(), underneath).fits(Hole { column, row }, block())
}

test "a stop's hole has to be within reach of its arm, and out from under the part" {
  expect fits_block(7, 2) and fits_block(8, 3)
  expect not fits_block(7, 3)  // It's 7 from the pin.
  expect not fits_block(7, 1)  // It's 47 from the pin.
  expect not fits_block(7, 4)  // It's under the part.
}

test "a stop doesn't fit so far into a corner that it touches the next edge" {
  hole = Hole { column: 7, row: 5 }
  expect stop_head(elbow(), Spot { edge: 2, along: 116 }).fits(hole, elbow())
  expect not stop_head(elbow(), Spot { edge: 2, along: 117 }).fits(hole, elbow())
}

test "a stop blocks the probe with its pin, and also with its arm" {
  stop = Stop { spot: underneath, hole: Hole { column: 8, row: 3 } }
  blocked = [30, 42, 44, 50, 62, 78, 80].map(along => {
    blocks(stop.footprint(block()), :on_edge(Spot { edge: 0, along }), block())
  })

  expect blocked == [false, false, true, true, true, true, false]
}

test "a stop blocks a bore that's close to its edge" {
  footprint = Stop { spot: underneath, hole: Hole { column: 7, row: 2 } }.footprint(block())
  expect blocks(footprint, :bore(Point { x: 150, y: 88 }), block())
  expect not blocks(footprint, :bore(Point { x: 150, y: 90 }), block())
}

test "a push acts where its head is drawn, and the way that it's aimed" (
  points: [(plate.X, plate.Y); 3],
  along: u8,
  lean: Lean,
) {
  part = Outline(corners_at(points)) catch outline.Flaw(_) { return }
  spot = Spot { edge: 1, along: min(Int(along), part.edge(1).length().to_int_clamped(0, 400)) }
  (head, push) = (clamp_head(part, spot, lean), push_at(part, spot, lean))
  force = Vector { x: F64(push.x), y: F64(push.y) }
  expect force.unit().distance_to(head.aim) < 0.0001
  expect F64(push.moment).is_near(head.tip.cross(force), force.length() / 200.0)
}

test "an arm reaches from 9 to 32 mm" {
  // The pin is 3 below the edge, and the hole is at (150, 50).
  reached = [61, 62, 85, 86].map(bottom => {
    part = Outline(corners_at([(100, bottom), (220, bottom), (160, 160)]))
    stop_head(part, underneath).fits(Hole { column: 7, row: 2 }, part)
  })

  expect reached == [false, true, true, false]
}

test "a bolt's washer has to clear the stop's own edge, and any other" {
  // The hole is at (170, 70), and the washer's radius is 5.5.
  cleared = [75, 76].map(bottom => {
    part = Outline(corners_at([(100, bottom), (220, bottom), (160, 160)]))
    stop_head(part, underneath).fits(Hole { column: 8, row: 3 }, part)
  })

  expect cleared == [false, true]

  // The pin is at (149, 103), and the hole is at (130, 110). The elbow's upright is moved toward
  // it.
  beside = [124, 125].map(x => {
    part = Outline(corners_at([(60, 60), (240, 60), (240, 100), (x, 100), (x, 180), (60, 180)]))
    stop_head(part, Spot { edge: 2, along: 91 }).fits(Hole { column: 6, row: 5 }, part)
  })

  expect beside == [true, false]
}

test "the clamp's barrel can't hang over the rim of the plate" {
  // Its joint is 22 below the edge, and the hole is at (170, 10).
  fitting = [21, 22].map(bottom => {
    part = Outline(corners_at([(100, bottom), (220, bottom), (160, 160)]))
    clamp_head(part, underneath, 0).fits(Hole { column: 8, row: 0 }, part)
  })

  expect fitting == [false, true]
}

test "the probe needs 9 mm round a bore, and comes at an edge from 17.5 mm away" {
  speck = [capsule(Vector { x: 150.0, y: 62.1 }, Vector { x: 150.0, y: 62.1 }, 0.0)]
  further = [capsule(Vector { x: 150.0, y: 61.9 }, Vector { x: 150.0, y: 61.9 }, 0.0)]
  expect blocks(speck, :on_edge(underneath), block())
  expect not blocks(further, :on_edge(underneath), block())

  footprint = Stop { spot: underneath, hole: Hole { column: 7, row: 2 } }.footprint(block())
  expect blocks(footprint, :bore(Point { x: 150, y: 89 }), block())
}

test "a bore is at least 5 mm inside the part, and a point on an edge isn't past its end" {
  expect [84, 85].map(y => Probe.bore(Point { x: 150, y }).is_on(block())) == [false, true]
  expect [120, 121].map(along => Probe.on_edge(Spot { edge: 0, along }).is_on(block()))
    == [true, false]
}

test "at every lean, the clamp's real aim is between its two roundings" {
  part = Outline(corners_at([(80, 60), (240, 80), (150, 190)]))
  for lean in -45..=45 {
    aim = clamp_head(part, underneath, lean).aim
    sides = clamp_bounds(part, underneath, lean)
      .map(push => aim.cross(Vector { x: F64(push.x), y: F64(push.y) }.unit()))
    expect sides[..2] == sides[2..]
    expect -0.00015 < sides[0] < 1.0e-12 and -1.0e-12 < sides[1] < 0.00015
  }
}

test "at every lean, the clamp's extremes are 2 degrees off, and under 0.006 more" {
  part = Outline(corners_at([(80, 60), (240, 80), (150, 190)]))
  for lean in -45..=45 {
    aim = clamp_head(part, underneath, lean).aim
    for index, push in clamp_extremes(part, underneath, lean) {
      force = Vector { x: F64(push.x), y: F64(push.y) }
      off = aim.cross(force).atan2(aim.dot(force)).to_degrees()
      expect 2.0 - 1.0e-9 < (if index % 2 == 0 { -off } else { off }) < 2.006
    }
  }
}

test "a stop's extremes are half a millimeter each way, even past a corner" {
  crossings = [0, 50, 120].map(along => {
    stop_extremes(block(), Spot { edge: 0, along }).map(push => F64(push.moment) / F64(push.y))
  })

  expect crossings == [[99.5, 100.5], [149.5, 150.5], [219.5, 220.5]]
}
