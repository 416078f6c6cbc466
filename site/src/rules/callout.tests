import json
import ./job { Example, Job }
import ./moves
import ./outline { Spot }
import ./plan { Plan }
import ./plate { Point }
import ./reshaping
import ./shapes { toleranced_block }
import ./vector { Vector }

const pivot = Callout { name: "Pivot bore", tolerance: 300 }

test "a point keeps its name and tolerance when an earlier one is removed, and a new one has none" {
  fewer = toleranced_block().without(:probe(0))
  expect fewer.probes == [:bore(Point { x: 205, y: 145 })] and fewer.callouts == [pivot]
  expect fewer.with_probe(1, :on_edge(Spot { edge: 1, along: 9 })).callouts == [pivot, Callout {}]
}

test "names and tolerances outlast every other change" {
  plan = toleranced_block()
  step = Vector { x: -10.0 }
  for changed in [
    moves.stepped(plan, :probe(0), step),
    moves.stepped(plan, :probe(1), step),
    moves.stepped(plan, :stop(0), step),
    moves.stepped(plan, :clamp, step),
    plan.without(:stop(1)).without(:clamp),
    plan.with_rough_toggled(1).with_datum(0, :a),
    plan.bare(),
    reshaping.with_corner_added(plan, 2, Vector { x: 180.0, y: 160.0 }),
    // This takes the pieces out of reach of their holes.
    reshaping.with_part_shifted(plan, step * 4.0),
  ] {
    expect changed != plan and changed.callouts == [Callout { tolerance: 200 }, pivot]
  }
}

test "a file is refused if a name or a tolerance is out of range, or isn't any point's" {
  text = json.encode(toleranced_block())
  expect json.try_decode<Plan>(text) == toleranced_block()
  expect json.try_decode<Plan>(text.replace("Pivot bore", "Ø".repeat(24))) is not none
  (from, to) = each(
    ("Pivot bore", "Ø".repeat(25)),
    (`"tolerance":300`, `"tolerance":0`),
    (`"tolerance":300`, `"tolerance":5001`),
    (`{"name":"","tolerance":200},`, ""),
  )

  expect text.contains(from) and json.try_decode<Plan>(text.replace(from, to)) is none
}

test "a job that was saved before there were datums and tolerances reads as it did" {
  text = `{"name":"Exhaust hanger","plan":{"outline":{"corners":[`
    + `{"at":{"x":52,"y":70},"is_rough":false},{"at":{"x":172,"y":70},"is_rough":true},`
    + `{"at":{"x":222,"y":120},"is_rough":false},{"at":{"x":268,"y":120},"is_rough":false},`
    + `{"at":{"x":268,"y":172},"is_rough":false},{"at":{"x":196,"y":172},"is_rough":false},`
    + `{"at":{"x":146,"y":122},"is_rough":false},{"at":{"x":52,"y":122},"is_rough":false}]},`
    + `"stops":[{"spot":{"edge":0,"along":16},"hole":{"column":3,"row":2}},`
    + `{"spot":{"edge":2,"along":34},"hole":{"column":12,"row":5}},`
    + `{"spot":{"edge":7,"along":26},"hole":{"column":1,"row":4}}],`
    + `"clamp":{"spot":{"edge":4,"along":56},"lean":-35,"hole":{"column":11,"row":10}},`
    + `"probes":[{"bore":{"x":80,"y":96}},{"bore":{"x":242,"y":146}},`
    + `{"on_edge":{"edge":3,"along":26}}]},"force":100,"speck":50}`
  expect json.try_decode<Job>(text) == Example.hanger.job()
}
