import ./outline { Spot }
import ./plate { Point }
import ./shapes { block, corners_at, nested_block }

fn figures(effect: Effect) -> List<F64> {
  (effect.readings + [effect.worst]).map(it => it.round_to(3))
}

test "a point beyond the stops is shifted by more than the speck" {
  // This is at (210, 160). The bottom stops are at 130 and 190, so the lever is 80 over 60.
  plan = nested_block().with_probe(0, :on_edge(Spot { edge: 2, along: 10 }))
  expect figures(effects(plan)[0]) == [-0.333, 1.333, 0.0, 1.333]
}

test "specks that shift an edge the same way add up" {
  // This is at (220, 100), which is 30 below the side stop.
  plan = nested_block().with_probe(0, :on_edge(Spot { edge: 1, along: 20 }))
  expect figures(effects(plan)[0]) == [-0.5, 0.5, 1.0, 1.5]
}

test "a bore is shifted in any direction" {
  // The specks move (160, 130) up by a half, up by a half, and right by one.
  plan = nested_block().with_probe(0, :bore(Point { x: 160, y: 130 }))
  expect figures(effects(plan)[0]) == [0.5, 0.5, 1.0, 1.414]
}

test "there are no figures until the stops locate the part" {
  plan = nested_block().with_probe(0, :bore(Point { x: 160, y: 130 }))
  expect effects(plan.without(:stop(2))).is_empty()
  expect effects(plan.with_stop(2, Spot { edge: 0, along: 60 })).is_empty()
}

test "on slanted edges too, a speck opens a gap of its own size at its stop, and none at the others" {
  part = Outline(corners_at([(83, 61), (241, 79), (203, 177), (97, 151)]))
  spots = [Spot { edge: 0, along: 25 }, Spot { edge: 1, along: 70 }, Spot { edge: 3, along: 60 }]
  for dirty, nudge in nudges(spots.map(spot => hardware.stop_push_at(part, spot))) {
    for index, spot in spots {
      gap = nudge.at(part.position(spot)).dot(part.inward(spot.edge))
      expect gap.is_near(if index == dirty { 1.0 } else { 0.0 }, 0.001)
    }
  }
}

test "the worst gain is that of whichever point is shifted most" {
  plan = nested_block()
    .with_probe(0, :on_edge(Spot { edge: 2, along: 10 }))
    .with_probe(1, :on_edge(Spot { edge: 1, along: 20 }))
    .with_probe(2, :bore(Point { x: 160, y: 130 }))
  expect worst_gain(plan).map(gain => gain.round_to(3)) == 1.5
}

// This seats the part from the stops' places alone, and doesn't use the statics.
test "the worst shift is the largest that any set of dirty stops gives" {
  // The bottom stops are at x = 130 and 190, and the side stop is at y = 130.
  for x in 110..=210 by 20 {
    for y in 90..=150 by 20 {
      var worst = 0.0
      for dirty in 1..8 {
        (first, second, side) = (F64(dirty & 1), F64((dirty >> 1) & 1), F64(dirty >> 2))
        tilt = (second - first) / 60.0
        worst = max(worst, (side - tilt * F64(y - 130)).hypot(first + tilt * F64(x - 130)))
      }

      plan = nested_block().with_probe(0, :bore(Point { x, y }))
      expect effects(plan)[0].worst.is_near(worst, 0.000001)
    }
  }
}

test "the worst shift can come from any one, two or three of the stops" {
  gauge = Gauge { at: Vector {}, outward: Vector { x: 1.0 } }
  for dirty in 1..8 {
    // The dirty stops each move the point out by 1, and a speck on any other would move it back.
    slides = [0, 1, 2].map(stop => if ((dirty >> stop) & 1) == 1 { 1.0 } else { -0.1 })
    each_stop = slides.map(x => Nudge { slide: Vector { x }, turn: 0.0 })
    expect gauge.worst(each_stop) == F64(slides.count(x => x > 0.0))
  }
}
