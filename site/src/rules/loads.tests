import ./cautions
import ./hardware { Lean }
import ./outline { Spot }
import ./plate
import ./review { is_too_close, passes }
import ./shapes { clamped, elbow }
import ./vector { Vector }

test "the stops share the clamp's force as the lever rule says" {
  // The clamp pushes 0.707 left and 0.707 down. Moments about (130, 130) give the second stop
  // 0.707 * (70 - 30) / 60, and the first has the rest.
  expect passes(clamped(20, -45))
  expect shares(clamped(20, -45)).map(load => load.to_fixed(3)) == ["0.236", "0.471", "0.707"]
  expect cautions.about_pieces(clamped(20, -45)).is_empty()
}

type Edge = Int where 0 <= it < 6
type Percent = Int where 10 <= it <= 90

test "the shares balance the clamp, and it holds as drawn if they all push" (
  places: [(Edge, Percent); 4],
  lean: Lean,
) {
  part = elbow().with_corner_moved(2, plate.Point { x: 223, y: 117 })
  spots = places.map(((edge, percent)) => Spot {
    edge,
    along: part.edge(edge).length().to_int_clamped(0, 400) * percent / 100,
  })

  plan = Plan(part)
      .with_stop(0, spots[0])
      .with_stop(1, spots[1])
      .with_stop(2, spots[2])
      .with_clamp(spots[3], lean) catch _ {
    return
  }

  loads = shares(plan)
  expect (passes(plan) or is_too_close(plan)) == (loads.size == 3 and loads.all(load => load > 0.0))
  if loads.is_empty() { return }

  var force = Vector {}, moment = 0.0
  for index, load in loads + [1.0] {
    head = plan.mountings()[index].head
    force += head.aim * load
    moment += head.tip.cross(head.aim) * load
  }

  size = 1.0 + loads.sum(load => load.abs())
  expect force.length() < 0.0001 * size and moment.abs() < 0.03 * size
}

test "the largest numbers, from the plate's far corner, still give the lever rule's loads" {
  // The block is moved by (90, 55), which leaves just room for the clamp's hole.
  plan = Plan(outline.Outline(shapes.corners_at([(190, 135), (310, 135), (310, 215), (190, 215)])))
    .with_stop(0, Spot { edge: 0, along: 30 })
    .with_stop(1, Spot { edge: 0, along: 90 })
    .with_stop(2, Spot { edge: 3, along: 30 })
    .with_clamp(Spot { edge: 2, along: 20 }, -45)
  expect shares(plan).map(load => load.to_fixed(3)) == ["0.236", "0.471", "0.707"]
}
