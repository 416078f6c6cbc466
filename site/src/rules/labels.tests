import ./outline { Spot }
import ./plan { Misfit }
import ./plate { Point }
import ./shapes { block_clamped_at, corners_at, crowded, lettered }

test "a label stays in its usual place unless an arrow is there" {
  // The first stop's arrow goes up from (120, 80) to (120, 103).
  plan = block_clamped_at(160, -20)
    .with_probe(0, :on_edge(Spot { edge: 2, along: 90 }))
    .with_probe(1, :bore(Point { x: 120, y: 110 }))
  expect points(plan)[0] == Vector { x: 130.0, y: 153.0 }
  expect (points(plan)[1].x - 120.0).abs() > 7.0
  expect points(plan.without(:clamp))[1] == Vector { x: 120.0, y: 101.5 }
}

// This goes along each arrow in small steps, and doesn't use the shapes that the rules do.
fn is_clear(arrows: [Segment], at: Vector, width: F64, height: F64) -> Bool {
  arrows.all(
    arrow => List
      .filled_by(101, step => {
        arrow.from + (arrow.to - arrow.from) * (F64(step) / 100.0) - at
      })
      .all(offset => {
        max(offset.x.abs() - width / 2.0, 0.0).hypot(max(offset.y.abs() - height / 2.0, 0.0)) > 1.9
      })
  )
}

test "on a crowded part, every point's label is clear of the arrows, and none is moved onto another" (
  seed: u32,
) {
  plan = crowded(seed)
  (places, usual) = (points(plan), points(plan.without(:clamp)))
  expect force_arrows(plan).size == 4
  for index, at in places {
    expect is_clear(force_arrows(plan), at, if index < 9 { 7.5 } else { 11.0 }, 6.0)
    expect at == usual[index] or places.count(other => other.distance_to(at) < 8.0) == 1
  }
}

test "a label goes no further from its point than the arrows make it" (seed: u32) {
  plan = crowded(seed)
  for probe in plan.probes {
    alone = Plan(plan.outline, plan.stops, plan.clamp, [probe])

    // The arrows are all between y = 96 and 134, so there's always room this far up or down.
    expect points(alone)[0].distance_to(probe.position(plan.outline)) < 26.1
  }
}

test "a letter stands outside the middle of its edge, unless a piece is there" {
  found = flags(lettered(block_clamped_at(160, -20), a: [0], b: [3]))
  expect found.map(flag => (flag.datum.letter, flag.foot, flag.at)) == [
    ("A", Vector { x: 160.0, y: 80.0 }, Vector { x: 160.0, y: 72.0 }),
    ("B", Vector { x: 100.0, y: 130.0 }, Vector { x: 92.0, y: 130.0 }),
  ]
}

test "on a crowded part, every letter is clear of the arrows" (seed: u32) {
  plan = lettered(crowded(seed), a: [0, 2], b: [1, 3])
  expect flags(plan).size == 4
  expect flags(plan).all(flag => is_clear(force_arrows(plan), flag.at, 7.0, 7.0))
}

test "a letter keeps clear of an arrow that goes right through a thin part" {
  plan = Plan(Outline(corners_at([(100, 100), (220, 100), (220, 112), (100, 112)])))
    .with_stop(0, Spot { edge: 0, along: 20 })
    .with_stop(1, Spot { edge: 0, along: 100 })
    .with_stop(2, Spot { edge: 3, along: 6 })
    .with_clamp(Spot { edge: 2, along: 57 }, -10)
  expect not is_clear(force_arrows(plan), Vector { x: 160.0, y: 92.0 }, 7.0, 7.0)
  expect is_clear(force_arrows(plan), flags(lettered(plan, a: [0]))[0].at, 7.0, 7.0)
}

test "a letter doesn't cover the stop on a short edge" {
  plan = Plan(Outline(corners_at([(100, 100), (220, 100), (220, 116), (100, 116)])))
    .with_stop(0, Spot { edge: 0, along: 20 })
    .with_stop(1, Spot { edge: 0, along: 100 })
    .with_stop(2, Spot { edge: 3, along: 8 })
    .with_clamp(Spot { edge: 2, along: 60 }, -20)
  [flag] = flags(lettered(plan, b: [3])) else panic("There should be one.")
  expect plan.stops[2].footprint(plan.outline)
    .all(shape => shape.spine.distance_to(flag.at) > shape.radius + 5.0)
  expect flag.foot.x == 100.0 and flag.foot.distance_to(flag.at) < 10.0
}
