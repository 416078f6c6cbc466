import ./outline { Spot }
import ./plate { Point }
import ./shapes { block, corners_at, nested_block }

fn figures(effect: Effect) -> List<F64> {
  (effect.readings + [effect.worst]).map(it => it.round_to(3))
}

test "a point beyond the stops is shifted by more than the speck" {
  // This is at (210, 160). The bottom stops are at 130 and 190, so the lever is 80 over 60.
  plan = nested_block().with_probe(0, :on_edge(Spot { edge: 2, along: 10 }))
  expect figures(effects(plan)[0]) == [-0.333, 1.333, 0.0, 1.333]
}

test "specks that shift an edge the same way add up" {
  // This is at (220, 100), which is 30 below the side stop.
  plan = nested_block().with_probe(0, :on_edge(Spot { edge: 1, along: 20 }))
  expect figures(effects(plan)[0]) == [-0.5, 0.5, 1.0, 1.5]
}

test "a bore is shifted in any direction" {
  // The specks move (160, 130) up by a half, up by a half, and right by one.
  plan = nested_block().with_probe(0, :bore(Point { x: 160, y: 130 }))
  expect figures(effects(plan)[0]) == [0.5, 0.5, 1.0, 1.414]
}

test "there are no figures until the stops locate the part" {
  plan = nested_block().with_probe(0, :bore(Point { x: 160, y: 130 }))
  expect effects(plan.without(:stop(2))).is_empty()
  expect effects(plan.with_stop(2, Spot { edge: 0, along: 60 })).is_empty()
}

test "on slanted edges too, a speck opens a gap of its own size at its stop, and none at the others" {
  part = Outline(corners_at([(83, 61), (241, 79), (203, 177), (97, 151)]))
  spots = [Spot { edge: 0, along: 25 }, Spot { edge: 1, along: 70 }, Spot { edge: 3, along: 60 }]
  for dirty, nudge in nudges(spots.map(spot => hardware.stop_push_at(part, spot))) {
    for index, spot in spots {
      gap = nudge.at(part.position(spot)).dot(part.inward(spot.edge))
      expect gap.is_near(if index == dirty { 1.0 } else { 0.0 }, 0.001)
    }
  }
}
