import ./outline { Spot }
import ./shapes { clamped, nested_block }

test "stops that are close together are wedged by a clamp that's far off" {
  plan = Plan(shapes.block())
    .with_stop(0, Spot { edge: 0, along: 50 })
    .with_stop(1, Spot { edge: 2, along: 60 })
    .with_stop(2, Spot { edge: 3, along: 75 })
    .with_clamp(Spot { edge: 1, along: 75 }, 0)

  // The clamp and the third stop are 70 apart, and the two that resist them are 10 apart.
  expect loads.shares(plan).map(load => load.to_fixed(1)) == ["7.0", "7.0", "1.0"]
  expect about_pieces(plan) == [:wedged(0), :wedged(1), :may_lift_off]
}

test "a stop on a rough edge, and one in the probe's way, are pointed out" {
  plan = nested_block(rough: [3]).with_probe(0, :on_edge(Spot { edge: 0, along: 92 }))
  expect about_pieces(plan) == [:on_rough_edge(2), :blocks_probe(:stop(1), 0)]
}

test "a load is cautioned about below a tenth of the clamp's force, and above three times it" {
  // The second stop carries 0.707 * 9 / 60, and then 0.707 * 8 / 60.
  expect about_pieces(clamped(51, -45)).is_empty()
  expect about_pieces(clamped(52, -45)) == [:barely_pressed(1)]

  // The clamp is 29 and then 31 from the third stop's line, and the other two are 10 apart. Set
  // inward, their pins can be 85.7 apart, and the part needs 86 to go between them.
  stops = Plan(shapes.block())
    .with_stop(0, Spot { edge: 0, along: 50 })
    .with_stop(1, Spot { edge: 2, along: 60 })
    .with_stop(2, Spot { edge: 3, along: 75 })
  expect about_pieces(stops.with_clamp(Spot { edge: 1, along: 34 }, 0)) == [:may_lift_off]
  expect about_pieces(stops.with_clamp(Spot { edge: 1, along: 36 }, 0))
    == [:wedged(0), :wedged(1), :may_lift_off]
}
