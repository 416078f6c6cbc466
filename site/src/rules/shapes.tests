// Parts that the tests of the rules share.
import random
import ./callout { Callout, Tolerance }
import ./hardware { Lean }
import ./outline { Corner, Outline, Spot }
import ./plan { Plan }
import ./plate { Hole, Point, X, Y }

pub fn corners_at(points: [(X, Y)], rough: [Int] = []) -> List<Corner> {
  List.filled_by(points.size, i => Corner {
    at: Point { x: points[i].0, y: points[i].1 },
    is_rough: rough.has(i),
  })
}

// A block of 120 by 80. Its edges are the bottom, the right, the top and the left.
pub fn block(rough: [Int] = []) -> Outline {
  Outline(corners_at([(100, 80), (220, 80), (220, 160), (100, 160)], rough))
}

// An L, whose edges 2 and 3 meet at the inside corner.
pub fn elbow(rough: [Int] = []) -> Outline {
  Outline(corners_at([(60, 60), (240, 60), (240, 100), (120, 100), (120, 180), (60, 180)], rough))
}

// The block, with stops at (130, 80), (190, 80) and (100, 130).
pub fn nested_block(rough: [Int] = []) -> Plan {
  Plan(block(rough))
    .with_stop(0, Spot { edge: 0, along: 30 })
    .with_stop(1, Spot { edge: 0, along: 90 })
    .with_stop(2, Spot { edge: 3, along: 30 })
}

// The nested block, with the clamp on its top edge. That runs from right to left, so a spot at 20
// is at (200, 160).
pub fn clamped(along: Size, lean: Lean) -> Plan {
  nested_block().with_clamp(Spot { edge: 2, along }, lean)
}

// The block, with a stop at (120, 80) that's bolted to G4, in the way of a point at (135, 80).
pub fn block_with_chosen_hole() -> Plan {
  Plan(block(), probes: [:on_edge(Spot { edge: 0, along: 35 })])
    .with_stop(0, Spot { edge: 0, along: 20 })
    .with_hole(:stop(0), Hole { column: 6, row: 3 })
}

// The block, with stops at (120, 80), (200, 80) and (100, 120), and the clamp on its top edge.
pub fn block_clamped_at(x: X, lean: Lean) -> Plan {
  Plan(block())
    .with_stop(0, Spot { edge: 0, along: 20 })
    .with_stop(1, Spot { edge: 0, along: 100 })
    .with_stop(2, Spot { edge: 3, along: 40 })
    .with_clamp(Spot { edge: 2, along: 220 - x }, lean)
}

// The block, with stops at (140, 80), (154, 80) and (100, 100), and the clamp at (174, 160).
pub fn block_on_close_stops() -> Plan {
  Plan(block())
    .with_stop(0, Spot { edge: 0, along: 40 })
    .with_stop(1, Spot { edge: 0, along: 54 })
    .with_stop(2, Spot { edge: 3, along: 60 })
    .with_clamp(Spot { edge: 2, along: 46 }, -20)
}

pub fn without_stops(plan: Plan) -> Plan {
  plan.with_stops([]) else panic("Taking the stops away leaves room.")
}

pub fn hole_names(plan: Plan) -> List<Text> { plan.stops.map(stop => stop.hole.name()) }

// Marks some edges as datum A, and some as B.
pub fn lettered(take plan: Plan, a: [Size] = [], b: [Size] = []) -> Plan {
  for edge in a { plan = plan.with_datum(edge, :a) }
  for edge in b { plan = plan.with_datum(edge, :b) }
  plan
}

// Each edge's letter in turn, with a dash for one that has none.
pub fn letters(outline: Outline) -> Text {
  outline.corners.map(corner => corner.datum?.letter else "-").join("")
}

// The clamped block, with P1 on its top edge at (130, 160), and a named bore at (205, 145).
pub fn toleranced_block(first: Tolerance? = 200, second: Tolerance? = 300) -> Plan {
  block_clamped_at(160, -20)
    .with_probe(0, :on_edge(Spot { edge: 2, along: 90 }))
    .with_probe(1, :bore(Point { x: 205, y: 145 }))
    .with_callout(0, Callout { tolerance: first })
    .with_callout(1, Callout { name: "Pivot bore", tolerance: second })
}

// A small block that's held, with as many points as it can have, anywhere on it.
pub fn crowded(seed: u32) -> Plan {
  var rng = random.new(seed)
  var plan = Plan(Outline(corners_at([(140, 100), (190, 100), (190, 130), (140, 130)])))
    .with_stop(0, Spot { edge: 0, along: 4 + rng.below(10) })
    .with_stop(1, Spot { edge: 0, along: 36 + rng.below(10) })
    .with_stop(2, Spot { edge: 3, along: 5 + rng.below(15) })
    .with_clamp(Spot { edge: 2, along: 18 + rng.below(5) }, -10 - rng.below(20))
  for index in 0..12 {
    plan = if rng.below(2) == 0 {
      plan.with_probe(index, :bore(Point { x: 145 + rng.below(41), y: 105 + rng.below(21) }))
    } else {
      plan.with_probe(index, :on_edge(Spot { edge: rng.below(4), along: rng.below(31) }))
    }
  }

  plan
}

// A strip of 120 by 30, or deeper, with a bore at (160, 112), A on its left end and B on its
// bottom.
pub fn strip(top: Y = 130) -> Plan {
  part = Outline(corners_at([(100, 100), (220, 100), (220, top), (100, top)]))
  lettered(Plan(part, probes: [:bore(Point { x: 160, y: 112 })]), a: [3], b: [0])
}
