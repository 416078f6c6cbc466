import json
import ./outline
import ./plate { Point }
import ./reshaping
import ./shapes { block, corners_at, elbow, hole_names, nested_block }

test "each stop takes the hole that's most nearly behind it" {
  expect hole_names(nested_block()) == ["G3", "J3", "D7"]
}

test "two stops that are close together get different holes" {
  plan = Plan(block())
    .with_stop(0, Spot { edge: 0, along: 46 })
    .with_stop(1, Spot { edge: 0, along: 54 })
  expect hole_names(plan) == ["H3", "I4"]
  expect plan.with_hole(:stop(1), plan.stops[0].hole) fails Misfit.hole_taken
  expect plan.with_stop(2, Spot { edge: 0, along: 50 }) fails Misfit.no_room(:stop(2))
}

test "there's no fourth stop" {
  expect nested_block().with_stop(3, Spot { edge: 1, along: 40 }) fails Misfit.too_many_stops
}

test "an edge at the rim of the plate has no holes behind it" {
  plan = Plan(Outline(corners_at([(100, 2), (200, 2), (150, 90)])))
  expect plan.with_stop(0, Spot { edge: 0, along: 50 }) fails Misfit.no_room(:stop(0))
}

test "a stop is given a hole that keeps its arm out of the probe's way" {
  spot = Spot { edge: 0, along: 41 }
  expect hole_names(Plan(block()).with_stop(0, spot)) == ["H4"]
  measured = Plan(block(), probes: [:on_edge(Spot { edge: 0, along: 50 })]).with_stop(0, spot)
  expect hole_names(measured) == ["G4"]
}

test "a saved plan reads back, unless two of its stops share a hole" {
  text = json.encode(nested_block())
  expect json.try_decode<Plan>(text) == nested_block()
  shared = text.replace(`"column":9,"row":2`, `"column":6,"row":2`)
  expect shared != text and json.try_decode<Plan>(shared) is none
}

test "a plan that the first version saved still reads" {
  text = `{"outline":{"corners":[{"at":{"x":100,"y":80},"is_rough":false},`
    + `{"at":{"x":220,"y":80},"is_rough":true},{"at":{"x":220,"y":160},"is_rough":false},`
    + `{"at":{"x":100,"y":160},"is_rough":false}]},`
    + `"stops":[{"spot":{"edge":0,"along":30},"hole":{"column":6,"row":2}}],`
    + `"clamp":{"spot":{"edge":2,"along":20},"lean":-45,"hole":{"column":11,"row":9}},"probes":[]}`
  expect json.try_decode<Plan>(text)
    == Plan(block(rough: [1]))
      .with_stop(0, Spot { edge: 0, along: 30 })
      .with_clamp(Spot { edge: 2, along: 20 }, -45)
}

test "a plan is refused if it has too many pieces, or its clamp has no place of its own" {
  plan = nested_block().with_clamp(Spot { edge: 2, along: 20 }, -45)
  clamp = plan.clamp else panic("It was placed.")
  fourth = Plan(block()).with_stop(0, Spot { edge: 1, along: 30 }).stops[0]
  expect Plan(block(), plan.stops + [fourth]) fails Misfit.too_many_stops
  bores = List.filled_by(13, i => Probe.bore(Point { x: 110 + 8 * i, y: 120 }))
  expect Plan(block(), probes: bores[..12]) succeeds
  expect Plan(block(), probes: bores) fails Misfit.too_many_probes
  expect plan.with_hole(:clamp, plan.stops[2].hole) fails Misfit.hole_taken
  expect plan.with_hole(:clamp, Hole { column: 15, row: 11 }) fails Misfit.no_room(:clamp)
  off_edge = Clamp { ..clamp, spot: Spot { edge: 4, along: 20 } }
  expect Plan(block(), clamp: off_edge) fails Misfit.no_room(:clamp)

  // Its hole is free and within reach, but its nose is where the first stop's pin is.
  on_stop = Plan(block()).with_clamp(Spot { edge: 0, along: 33 }, 0).clamp
  expect Plan(block(), plan.stops, on_stop) fails Misfit.no_room(:clamp)
}

type Few = Int where 0 <= it <= 5

type Change =
  | stop(Few, Few, u8)
  | clamp(Few, u8, Lean)
  | bolt(Few, Hole)
  | corner(Few, Point)
  | remove(Few)

fn changed(plan: Plan, change: Change) -> Plan {
  match change {
    :stop(index, edge, along) => plan.with_stop(index, Spot { edge, along: along / 2 })
    :clamp(edge, along, lean) => plan.with_clamp(Spot { edge, along: along / 2 }, lean)
    :bolt(index, hole) => plan.with_hole(plan.pieces().get(index) else return plan, hole)
    :corner(index, to) => reshaping.with_outline(plan, plan.outline.with_corner_moved(index, to))
    :remove(index) => plan.without(plan.pieces().get(index) else return plan)
  }
}

test "whatever is changed, no bolt or arm is under the part" (changes: List<Change>) {
  var plan = Plan(elbow())
  for change in changes {
    plan = changed(plan, change) catch Misfit(_) | outline.Flaw(_) { continue }
    for piece in plan.pieces() {
      Mounting { head, hole, .. } = plan.mounting(piece) else continue
      for tenth in 0..=10 {
        point = head.joint + (Vector.of(hole.center()) - head.joint) * (F64(tenth) / 10.0)
        expect not plan.outline.contains(point) and plan.outline.distance_to(point) > 2.99
      }
    }
  }
}

test "a stop that's moved a little keeps the hole that it was given" {
  bolted = nested_block().with_hole(:stop(0), Hole { column: 5, row: 3 })
  expect hole_names(bolted.with_stop(0, Spot { edge: 0, along: 31 })) == ["F4", "J3", "D7"]
}
