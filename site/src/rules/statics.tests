// The stops here are round a block of 100 by 60, whose bottom left corner is the origin.
fn push_at(x: Int, y: Int, toward_x: Int, toward_y: Int) -> StopPush {
  Push { x: toward_x, y: toward_y, moment: x * toward_y - y * toward_x }
}

const middle = Point { x: 50, y: 30 }
const nest: List<StopPush> = [push_at(20, 0, 0, 1), push_at(80, 0, 0, 1), push_at(0, 30, 1, 0)]

fn lifted(clamp: Push?) -> List<(Size?, Bool)> {
  escapes(nest, clamp, middle).map(escape => (escape.lifts, escape.is_driven))
}

test "a clamp that's aimed into the nest presses all three stops" {
  expect holds(nest, push_at(80, 60, -1, -1))
  expect lifted(push_at(80, 60, -1, -1)).is_empty()
}

test "a clamp that pushes straight down leaves the side stop with no load, which fails" {
  expect lifted(push_at(50, 60, 0, -1)) == [(2, false)]
}

test "a clamp that pushes past the second stop tips the part off the first" {
  expect lifted(push_at(100, 60, -1, -6)) == [(0, true)]
}

test "a stop can't pull" {
  expect lifted(push_at(20, 0, 1, 1)) == [(0, true), (1, true), (2, true)]
}

test "with no clamp, the part can leave any stop" {
  expect lifted(none) == [(0, false), (1, false), (2, false)]
}

test "three stops on one edge let the part slide along it" {
  row = [push_at(10, 0, 0, 1), push_at(50, 0, 0, 1), push_at(90, 0, 0, 1)]
  [escape] = escapes(row, push_at(80, 60, -1, -1), middle) else panic("There should be one.")
  expect escape.motion.x < 0 and escape.motion.y == 0 and escape.motion.turn == 0
  expect escape.is_driven and escape.lifts is none
}

test "three stops whose lines meet let the part turn about that point" {
  star = [push_at(50, 0, 0, 1), push_at(0, 30, 1, 0), push_at(80, 60, -1, -1)]
  [escape] = escapes(star, none, middle) else panic("There should be one.")
  turn = escape.motion.turn
  expect turn != 0 and escape.motion == Motion { x: 30 * turn, y: -50 * turn, turn }
}

test "each of the first stops takes away one of the part's three freedoms" {
  expect [0, 1, 2].map(count => escapes(nest[..count], none, middle).size) == [3, 2, 1]
}

test "a clamp that's straight across from one stop leaves the other two with no load" {
  expect lifted(push_at(20, 60, 0, -1)) == [(1, false), (2, false)]
}

test "a slide that the clamp pushes across isn't driven" {
  row = [push_at(10, 0, 0, 1), push_at(50, 0, 0, 1), push_at(90, 0, 0, 1)]
  expect escapes(row, push_at(80, 60, 0, -1), middle).map(escape => escape.is_driven) == [false]
}

test "stops that push along one line do no more than one of them" {
  facing = [push_at(50, 0, 0, 1), push_at(50, 60, 0, -1)]
  expect escapes(facing, none, middle).map(escape => escape.motion)
    == [Motion { x: -1 }, Motion { x: 30, y: -50, turn: 1 }]
}
