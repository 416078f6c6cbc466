import ./cautions
import ./review

test "each example has the fault that it's listed with, and no other" (example: Example) {
  plan = example.job().plan
  faults = review.escapes(plan).map(escape => {
    if escape.lifts is not none {
      "lifts off a stop"
    } else if escape.motion.turn == 0 {
      "slides"
    } else {
      "turns"
    }
  })

  expect (if faults.is_empty() { "passes" } else { faults.join("") }) == example.fault
  expect cautions.about_pieces(plan).is_empty()
}

test "the latest 20 versions are kept, once each, and an unchanged example isn't" {
  jobs = List.filled_by(21, number => Job { ..Example.gusset.job(), name: "Part {number}" })
  var earlier = List<Job>()
  for job in jobs + [jobs[5], Example.yoke.job()] { earlier = shelved(earlier, job) }
  expect earlier == [jobs[5]] + jobs[6..].reversed() + jobs[1..5].reversed()
}
