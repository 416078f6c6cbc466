import ./job { Job }
import ./outline { Spot }
import ./plate { Point }
import ./shapes { toleranced_block }
import ./suggest
import ./words
import ./review

fn said(plan: Plan, speck: Microns = 50) -> List<Text> {
  Job { name: "", plan, speck }.cautions().map(words.caution_text)
}

// The worst shifts are 50.0 and 70.7 µm.
test "a point that uses just a quarter of its tolerance has no caution" {
  expect used(toleranced_block(), 50) == [25, 24] and said(toleranced_block()).is_empty()
  expect allowance(toleranced_block()) == Allowance.up_to(50)
}

test "a point that's over has a caution, but the layout still passes and has the same green" {
  plan = toleranced_block(first: 199)
  expect used(plan, 50) == [26, 24] and allowance(plan) == Allowance.up_to(49)
  expect said(plan) == ["Dirt uses 26% of the tolerance of P1, and may use 25% at most."]
  expect review.passes(plan)
  expect suggest.good_stretches(plan, :clamp)
    == suggest.good_stretches(toleranced_block(first: none, second: none), :clamp)
}

test "a caution has the point's name, and is given even if the layout doesn't pass" {
  expect said(toleranced_block(first: none).without(:clamp), speck: 54)
    == ["Dirt uses 26% of the tolerance of P2 (Pivot bore), and may use 25% at most."]
}

test "the largest speck is from 1 to 500, if there is one" {
  expect allowance(toleranced_block(first: 3)) == Allowance.no_speck
  expect allowance(toleranced_block(first: 4)) == Allowance.up_to(1)
  expect allowance(toleranced_block(first: 3).without(:probe(0))) == Allowance.up_to(53)
  expect allowance(toleranced_block(first: 1999, second: 5000)) == Allowance.up_to(499)
  expect allowance(toleranced_block(first: 5000, second: 5000)) == Allowance.up_to(500)
}

test "there are no figures without a tolerance, or until the stops locate the part" {
  plan =
    each(toleranced_block(first: none, second: none), toleranced_block(first: 1).without(:stop(2)))
  expect highest_used(plan, 50) is none and allowance(plan) is none and said(plan).is_empty()
}

test "Used goes by the shift as it's shown" {
  // The bore's 70.71 is shown as 70.7, which is just 70% of 101.
  expect used(toleranced_block(second: 101), 50)[1] == 70

  // At 29 µm its 41.01 is shown as 41.0, and so isn't over a quarter of 164.
  expect allowance(toleranced_block(second: 164)) == Allowance.up_to(29)

  // Ten times this is rounded to 1.5, though the number itself is just under 0.15.
  expect words.shift_text(0.15, is_signed: false) == "0.1" and shown_tenths(0.15) == 1
}

test "stops whose lines very nearly meet give huge figures, and no overflow" {
  plan = job.Example.bracket.job().plan
    .bare()
    .with_stop(0, Spot { edge: 6, along: 5 })
    .with_stop(1, Spot { edge: 0, along: 48 })
    .with_stop(2, Spot { edge: 8, along: 21 })
    .with_callout(2, Callout { tolerance: 1 })
  expect highest_used(plan, 500) is some(percent) and percent > 10_000_000
  expect allowance(plan) == Allowance.no_speck
}

type Across = Int where 105 <= it <= 215
type Up = Int where 85 <= it <= 155

// This works from the text in the table, as the inspector would by hand.
fn used_by_hand(plan: Plan, index: Size, speck: Microns) -> Int {
  shown = words.shift_text(dirt.effects(plan)[index].worst * F64(speck), is_signed: false)
  (whole, tenth) = shown.cut('.')
  tenths = 10 * (whole.to_int() else panic("It's a figure."))
    + (tenth?.to_int() else panic("It has a point."))
  limit = plan.callouts[index].tolerance else panic("It has a tolerance.")
  var percent = 0
  while percent * limit < 10 * tenths { percent += 1 }
  percent
}

test "the figures, the cautions and the largest speck agree with working them out by hand" (
  bore: (Across, Up),
  tolerances: (Tolerance, Tolerance),
  speck: Microns,
) {
  plan = toleranced_block(tolerances.0, tolerances.1)
    .with_probe(1, :bore(Point { x: bore.0, y: bore.1 }))
  figures = [0, 1].map(index => used_by_hand(plan, index, speck))
  expect used(plan, speck) == [figures[0], figures[1]]
  expect cautions.about_dirt(plan, speck).size == figures.count(percent => percent > 25)
  expect (allowance(plan) is some(:up_to(largest)) and speck <= largest)
    == figures.all(percent => percent <= 25)
}
