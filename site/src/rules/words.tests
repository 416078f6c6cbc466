import ./hardware { Lean }
import ./job
import ./loads
import ./outline { Spot }
import ./plate
import ./shapes { block, nested_block }

// The block's stops are at (130, 80), (190, 80) and (100, 130).
fn verdict_with_clamp(edge: Size, along: Size, lean: Lean) -> Verdict {
  verdict(nested_block().with_clamp(Spot { edge, along }, lean))
}

const needs_a_pull =
  "A stop can only push, and this clamp needs one to pull. Move or lean the clamp, or move a stop."

const has_no_load =
  "The clamp puts no load there, so nothing seats the part. Move or lean the clamp."

fn failing(title: Str, detail: Str) -> Verdict { Verdict { grade: :failed, title, detail } }

test "a layout fails if one stop, or two, carry no load" {
  expect verdict_with_clamp(2, 60, 0) == failing("Fails: it can lift off stop 3", has_no_load)

  // Each of these is straight across from a stop, which takes the whole force.
  expect verdict_with_clamp(2, 90, 0)
    == failing("Fails: it can lift off stops 2 and 3", has_no_load)
  expect verdict_with_clamp(2, 30, 0)
    == failing("Fails: it can lift off stops 1 and 3", has_no_load)
  expect verdict_with_clamp(1, 50, 0)
    == failing("Fails: it can lift off stops 1 and 2", has_no_load)
}

test "a layout fails if any of its stops would have to pull" {
  expect verdict_with_clamp(2, 80, -45) == failing("Fails: it can lift off stop 2", needs_a_pull)
  expect verdict_with_clamp(0, 10, -45)
    == failing("Fails: it can lift off every stop", needs_a_pull)

  // The first stop would pull, and the third has no load.
  expect verdict_with_clamp(2, 10, 0)
    == failing("Fails: it can lift off stops 1 and 3", needs_a_pull)
}

test "a layout that lacks a piece is unfinished, unless its stops are already at fault" {
  expect verdict(Plan(block())).detail == "Place 3 more stops against its edges."
  expect verdict(nested_block()).grade == :unfinished
  in_a_row = nested_block().with_stop(2, Spot { edge: 0, along: 60 })
  expect verdict(in_a_row).grade == :failed and verdict(in_a_row).title == "Fails: it can slide"
}

// The loads come from the lever rule, and not from the code that gives the verdict.
test "wherever the clamp is on the block, it says Passes just if all three stops push" {
  nest = nested_block()
  for (edge, lean) in [0, 1, 2, 3].flat_map(edge => [(edge, -45), (edge, 0), (edge, 45)]) {
    for along in 10..=nest.outline.whole_length(edge) - 10 by 10 {
      plan = nest.with_clamp(Spot { edge, along }, lean) catch Misfit(_) { continue }
      (x, y) = [(100 + along, 80), (220, 80 + along), (220 - along, 160), (100, 160 - along)][edge]
      (in_x, in_y) = [(0, 1), (-1, 0), (0, -1), (1, 0)][edge]
      (push_x, push_y) = (in_x - in_y * lean / 45, in_y + in_x * lean / 45)

      // These are 60 times the bottom stops' loads, from moments about (190, 130) and (130, 130).
      first = (x - 190) * push_y - (y - 130) * push_x
      second = (y - 130) * push_x - (x - 130) * push_y
      all_push = first > 0 and second > 0 and push_x < 0
      said = verdict(plan)
      expect (said.title == "Passes") == all_push and (said.grade == :passed) == all_push
    }
  }
}

test load_text {
  0.0   => "no load"
  -0.0  => "no load"
  0.2   => "under 1 N"
  -0.2  => "would pull under 1 N"
  1.0   => "1 N"
  -46.6 => "would pull 47 N"
}

fn ways(plan: Plan) -> List<Text> { review.escapes(plan).map(escape_detail) }

test "a slide is described by the way that the clamp drives it, or as going both ways" {
  on_side = Plan(block())
    .with_stop(0, Spot { edge: 3, along: 20 })
    .with_stop(1, Spot { edge: 3, along: 60 })
  expect ways(on_side) == ["It's free to go down or up."]
  expect ways(on_side.with_clamp(Spot { edge: 2, along: 60 }, 0)) == ["The clamp drives it down."]
  expect ways(on_side.with_clamp(Spot { edge: 0, along: 60 }, 0)) == ["The clamp drives it up."]
}

test caution_text {
  :wedged(0)                => "Stop 1 carries over three times the clamp's force."
  :blocks_probe(:clamp, 11) => "The clamp blocks the probe's way to P12."
}

const too_close = "Fails: too close to the limit"

fn title_at(x: plate.X, lean: Lean) -> Text { verdict(shapes.block_clamped_at(x, lean)).title }

test "a lean has to be over 2 degrees inside the limit" {
  expect title_at(160, 0) == "Fails: it can lift off stop 3"
  expect title_at(160, each(-1, -2, -42)) == too_close
  expect title_at(160, each(-3, -41)) == "Passes"

  slight = shapes.block_clamped_at(160, -3)
  expect loads.shares(slight).map(share => load_text(share * 100.0)) == ["53 N", "47 N", "5 N"]
  expect cautions.about_pieces(slight) == [:barely_pressed(2)]
}

test "the clamp has to be far enough along its edge from each limit" {
  for x in 138..=211 { expect title_at(x, -20) == "Passes" }
  expect title_at(137, -20) == too_close and title_at(212, -20) == too_close
}

test "a setting that leaves a stop with no load at all frees the part, but doesn't drive it" {
  expect ways(shapes.block_clamped_at(160, -2)) == ["It's free to go right."]
  expect ways(shapes.block_clamped_at(160, -1)) == ["The clamp drives it right."]
}

test "stops whose lines very nearly meet are too close to the limit, however hard they're pressed" {
  plan = job.Example.bracket.job().plan
    .bare()
    .with_stop(0, Spot { edge: 6, along: 5 })
    .with_stop(1, Spot { edge: 0, along: 48 })
    .with_stop(2, Spot { edge: 8, along: 21 })
    .with_clamp(Spot { edge: 3, along: 44 }, 0)
  expect verdict(plan).title == too_close and loads.shares(plan)[0] > 2000.0
}

fn nothing_found(plan: Plan, ticked: [Piece]) -> Text { nothing_found_text(Kept.of(plan, ticked)) }

test "when nothing is found, just the pieces that are kept are named" {
  plan = shapes.block_clamped_at(160, -20)
  usual = "No layout was found. The search doesn't try every place. "
    + "Stops need smooth edges that face at least two ways, with free holes behind them."
  expect nothing_found(plan, []) == usual
  expect nothing_found(plan, [:clamp]) == "{usual} Try letting the clamp move."
  expect nothing_found(plan, [:stop(2)]) == "{usual} Try letting stop 3 move."
  expect nothing_found(shapes.lettered(plan, a: [2]), [:stop(2), :stop(0), :clamp])
    == "{usual} They have to be on the datums too. Try letting stop 1, stop 3 or the clamp move."
}

test "a kept stop that's in the probe's way is given as the reason for finding nothing" {
  expect nothing_found(shapes.block_with_chosen_hole(), [:stop(0)])
    == "No layout was found. Stop 1 is in the probe's way. "
      + "No suggestion has such a stop, even one that's kept. Try letting stop 1 move."
}

test "the kept pieces are named, but not blamed, when a datum is all rough" {
  expect nothing_found(shapes.lettered(nested_block(rough: [3]), b: [3]), [:stop(0)])
    == "No layout was found. Every edge of datum B is rough, and no stop is suggested on a rough "
      + "edge. It wouldn't be enough to let stop 1 move."
}
