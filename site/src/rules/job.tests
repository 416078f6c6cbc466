import ./review

test "each example has the fault that it's listed with, and no other" (example: Example) {
  plan = example.job().plan
  faults = review.escapes(plan).map(escape => {
    if escape.lifts is not none {
      "lifts off a stop"
    } else if escape.motion.turn == 0 {
      "slides"
    } else {
      "turns"
    }
  })

  expect (if faults.is_empty() { "passes" } else { faults.join("") }) == example.fault
  expect review.cautions(plan).is_empty()
}
