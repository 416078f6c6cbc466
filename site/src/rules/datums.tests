import ./job { Example }
import ./loads
import ./outline { Spot }
import ./placing
import ./review
import ./shapes { block_clamped_at, lettered }
import ./suggest
import ./words

const off_datums = "Fails: off its datums"

fn title(plan: Plan) -> Text { words.verdict(plan).title }

fn amounts(plan: Plan) -> List<Text> {
  loads.shares(plan).map(share => words.load_text(share * 100.0))
}

test "the block passes on its datums, and with the letters swapped it's off them but still held" {
  right = lettered(block_clamped_at(160, -20), a: [0], b: [3])
  expect title(right) == "Passes" and amounts(right) == ["64 N", "30 N", "34 N"]

  swapped = lettered(right, a: [3], b: [0])
  expect words.verdict(swapped) == words.Verdict {
    grade: :failed,
    title: off_datums,
    detail: "Datum A has 1 stop and needs 2. Datum B has 2 stops and needs 1.",
  }

  expect amounts(swapped) == amounts(right) and review.escapes(swapped).is_empty()
}

test "a datum that isn't marked needs no stops" {
  expect title(lettered(block_clamped_at(160, -20), a: [0])) == "Passes"
  only_b = lettered(block_clamped_at(160, -20), b: [0])
  expect title(only_b) == off_datums
  expect words.verdict(only_b).detail == "Datum B has 2 stops and needs 1."
}

test "a layout that wouldn't pass anyway keeps its verdict" {
  expect title(lettered(block_clamped_at(160, -1), a: [3], b: [0]))
    == "Fails: too close to the limit"

  held = block_clamped_at(160, -20)
  plan = each(
    block_clamped_at(160, 0),
    held.without(:clamp),
    held.without(:stop(0)),
    held.with_stop(2, Spot { edge: 0, along: 60 }),
  )

  expect words.verdict(lettered(plan, a: [3], b: [0])) == words.verdict(plan)
}

test "the hanger is on its datums once both of its lower edges are A" {
  plan = lettered(Example.hanger.job().plan, a: [0], b: [7])
  expect title(plan) == off_datums
  both = lettered(plan, a: [2])
  expect title(both) == "Passes" and amounts(both) == ["42 N", "40 N", "57 N"]
}

// Two stops are on the bottom, which is first, and one is on the left, which is last.
test "of all the ways to letter the block, only those that suit its stops pass" {
  choices: List<Datum?> = [none, Datum.a, Datum.b]
  var passing = List<Text>()
  for number in 0..81 {
    var plan = block_clamped_at(160, -20)
    for edge in 0..4 {
      plan = plan.with_datum(edge, choices[number / 3.pow(edge) % 3])
    }

    if review.passes(plan) { passing.push(shapes.letters(plan.outline)) }
  }

  expect passing.sorted() == [
    "----", "---B", "--BB", "-B-B", "-BBB", "A---", "A--B", "A-A-", "A-AB", "A-BB", "AA--", "AA-B",
    "AAA-", "AAAB", "AABB", "AB-B", "ABAB", "ABBB",
  ]
}

test "Aim and a new clamp's lean ignore datums" {
  plain = block_clamped_at(160, -20).without(:clamp)
  (swapped, spot) = (lettered(plain, a: [3], b: [0]), Spot { edge: 2, along: 60 })
  expect placing.best_lean(swapped, spot) == -20 and placing.best_lean(plain, spot) == -20
  expect placing.put_at(swapped, :clamp, spot).clamp == placing.put_at(plain, :clamp, spot).clamp
}

test "the green keeps to the datums" {
  plain = block_clamped_at(160, -20)
  edges = suggest.good_stretches(plain, :stop(0))
    .map(it => plain.outline.nearest_edge((it.from + it.to) / 2.0))
  expect Set.of(edges) == Set.of([0, 1, 2])

  green = suggest.good_stretches(lettered(plain, a: [0], b: [3]), :stop(0))
  expect green.map(it => "{words.position(it.from)} to {words.position(it.to)}")
    == ["(104, 80) to (142, 80)"]
  expect suggest.good_stretches(lettered(plain, a: [3], b: [0]), :clamp).is_empty()
}
