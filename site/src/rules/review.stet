// Whether a plan passes, however it's rounded and throughout its margin, and how the part can move
// if it doesn't.
import ./datums
import ./hardware {
  Lean, clamp_bounds, clamp_extremes, push_at, stop_bounds, stop_extremes, stop_push_at,
}
import ./outline { Outline, Spot }
import ./plan { Plan }
import ./statics { Escape, Motion, Push, StopPush }

pub fn stop_pushes(plan: Plan) -> List<StopPush> {
  claim never panics
  claim result.size == plan.stops.size
  claim every index, stop in plan.stops {
    hardware.is_square_push(result[index], plan.outline, stop.spot)
  }

  var pushes = List<StopPush>()
  for stop in plan.stops { pushes.push(stop_push_at(plan.outline, stop.spot)) }
  pushes
}

pub fn clamp_push(plan: Plan) -> Push? {
  claim never panics
  claim (result is none) == (plan.clamp is none)
  claim if plan.clamp is some(clamp) { result == push_at(plan.outline, clamp.spot, clamp.lean) }

  plan.clamp.map(clamp => push_at(plan.outline, clamp.spot, clamp.lean))
}

// The lines of force that a plan is judged by.
pub data Lines { stops: List<StopPush>, clamp: Push? }

pub fn Lines.hold(self) -> Bool { @clamp is some(clamp) and statics.holds(@stops, clamp) }

// Rounding could make a layout that's just past the limit seem to hold. So if there's a way of
// rounding its lines by which it doesn't, it's judged by that one.
pub fn drawn_lines(plan: Plan) -> Lines {
  claim never panics
  claim result.hold() == holds_however_rounded(plan)
  claim result.stops.size == plan.stops.size and (result.clamp is none) == (plan.clamp is none)
  claim every index, stop in plan.stops {
    result.stops[index] == stop_pushes(plan)[index]
      or stop_bounds(plan.outline, stop.spot).has(result.stops[index])
  }

  claim if plan.clamp is some(clamp) and result.clamp is some(push) {
    push == clamp_push(plan) or clamp_bounds(plan.outline, clamp.spot, clamp.lean).has(push)
  }

  usual = Lines { stops: stop_pushes(plan), clamp: clamp_push(plan) }
  clamp = plan.clamp else return usual
  if not usual.hold() { return usual }

  first_to_fail(
    stop_bounds(plan.outline, plan.stops[0].spot),
    stop_bounds(plan.outline, plan.stops[1].spot),
    stop_bounds(plan.outline, plan.stops[2].spot),
    clamp_bounds(plan.outline, clamp.spot, clamp.lean),
  ) else usual
}

// The lines by which a plan fails, if it does. They're the drawn ones, unless those hold and a
// setting at the end of the margin doesn't.
fn worst_lines(plan: Plan) -> Lines {
  claim never panics
  claim result.hold() == is_held(plan)
  claim result == drawn_lines(plan) or (is_too_close(plan) and is_extreme_setting(result, plan))

  drawn = drawn_lines(plan)
  if drawn.hold() { failing_setting(plan) else drawn } else { drawn }
}

fn failing_setting(plan: Plan) -> Lines? {
  require plan.stops.size == 3
  claim never panics
  claim (result is none) == (plan.clamp is none or holds_at_extremes(plan))
  claim if result is some(lines) { not lines.hold() and is_extreme_setting(lines, plan) }

  clamp = try plan.clamp
  failing_extreme(plan.outline, stop_spots(plan), clamp.spot, clamp.lean)
}

pub fn stop_spots(plan: Plan) -> List<Spot> { plan.stops.map(stop => stop.spot) }

// Whether pieces in these places would hold throughout their margin. It needs no holes for them.
pub fn has_margin(outline: Outline, stops: [Spot], clamp: Spot, lean: Lean) -> Bool {
  stops.size == 3 and failing_extreme(outline, stops, clamp, lean) is none
}

fn failing_extreme(outline: Outline, stops: [Spot], clamp: Spot, lean: Lean) -> Lines? {
  first_to_fail(
    stop_extremes(outline, stops[0]),
    stop_extremes(outline, stops[1]),
    stop_extremes(outline, stops[2]),
    clamp_extremes(outline, clamp, lean),
  )
}

spec fn is_extreme_setting(lines: Lines, plan: Plan) -> Bool {
  lines.stops.size == plan.stops.size
    and (every index, stop in plan.stops {
      stop_extremes(plan.outline, stop.spot).has(lines.stops[index])
    })
    and plan.clamp is some(clamp)
    and lines.clamp is some(push)
    and clamp_extremes(plan.outline, clamp.spot, clamp.lean).has(push)
}

fn first_to_fail(
  firsts: [StopPush],
  seconds: [StopPush],
  thirds: [StopPush],
  clamps: [Push],
) -> Lines? {
  claim never panics
  claim (result is none) == all_hold(firsts, seconds, thirds, clamps)
  claim if result is some(lines) {
    not lines.hold()
      and lines.stops.size == 3
      and firsts.has(lines.stops[0])
      and seconds.has(lines.stops[1])
      and thirds.has(lines.stops[2])
      and lines.clamp is some(clamp)
      and clamps.has(clamp)
  }

  for clamp in clamps {
    for i, a in firsts {
      invariant all_hold(firsts[..i], seconds, thirds, [clamp])

      for j, b in seconds {
        invariant all_hold([a], seconds[..j], thirds, [clamp])

        if thirds.first_where(c => not hold_on(a, b, c, clamp)) is some(c) {
          return Lines { stops: [a, b, c], clamp }
        }
      }
    }
  }

  none
}

fn hold_on(a: StopPush, b: StopPush, c: StopPush, clamp: Push) -> Bool {
  statics.holds([a, b, c], clamp)
}

spec fn all_hold(
  firsts: [StopPush],
  seconds: [StopPush],
  thirds: [StopPush],
  clamps: [Push],
) -> Bool {
  every clamp in clamps {
    every a in firsts {
      every b in seconds {
        every c in thirds { hold_on(a, b, c, clamp) }
      }
    }
  }
}

spec fn holds_however_rounded(plan: Plan) -> Bool {
  plan.stops.size == 3
    and plan.clamp is some(clamp)
    and statics.holds(stop_pushes(plan), push_at(plan.outline, clamp.spot, clamp.lean))
    and all_hold(
      stop_bounds(plan.outline, plan.stops[0].spot),
      stop_bounds(plan.outline, plan.stops[1].spot),
      stop_bounds(plan.outline, plan.stops[2].spot),
      clamp_bounds(plan.outline, clamp.spot, clamp.lean),
    )
}

spec fn holds_at_extremes(plan: Plan) -> Bool {
  plan.stops.size == 3
    and plan.clamp is some(clamp)
    and all_hold(
      stop_extremes(plan.outline, plan.stops[0].spot),
      stop_extremes(plan.outline, plan.stops[1].spot),
      stop_extremes(plan.outline, plan.stops[2].spot),
      clamp_extremes(plan.outline, clamp.spot, clamp.lean),
    )
}

pub fn passes(plan: Plan) -> Bool {
  claim never panics
  claim result
    == (holds_however_rounded(plan) and holds_at_extremes(plan) and datums.is_on_datums(plan))

  datums.are_met(plan) and is_held(plan)
}

// It would pass, if its stops were on its datums.
pub fn is_off_datums(plan: Plan) -> Bool {
  claim never panics
  claim result == (is_held(plan) and not datums.is_on_datums(plan))

  not datums.are_met(plan) and is_held(plan)
}

// All three stops are pressed throughout the margin, whichever edges they're on.
pub fn is_held(plan: Plan) -> Bool {
  claim never panics
  claim result == (holds_however_rounded(plan) and holds_at_extremes(plan))

  drawn_lines(plan).hold() and failing_setting(plan) is none
}

// It holds as drawn, but a small error in setting it up would let the part move.
pub fn is_too_close(plan: Plan) -> Bool {
  claim never panics
  claim result == (holds_however_rounded(plan) and not holds_at_extremes(plan))

  drawn_lines(plan).hold() and failing_setting(plan) is not none
}

// A setting anywhere from one extreme to the other, as a weight for each.
pub spec data Blend { low: Int, high: Int }

spec fn Blend.is_valid(self) -> Bool { @low >= 0 and @high >= 0 and @low + @high > 0 }

spec fn Blend.of(self, low: Int, high: Int) -> Int {
  claim if @is_valid() and low < 0 and high < 0 { result < 0 }

  @low * low + @high * high
}

spec fn Blend.work(self, low: Push, high: Push, motion: Motion) -> Int {
  @of(statics.work(low, motion), statics.work(high, motion))
}

// The harm is that a part can move in a fixture that passed, and was set as well as the sheet asks.
// However it's set, every motion either goes through a stop or pushes the clamp back.
pub proof fn passed_part_cannot_move(
  plan: Plan,
  stops: [Blend],
  place: Blend,
  lean: Blend,
  motion: Motion,
) {
  require passes(plan), motion != Motion {}
  require stops.size == 3, every stop in stops { stop.is_valid() }
  require place.is_valid(), lean.is_valid()
  claim (any index in 0..3 { goes_through_stop(plan, index, stops[index], motion) })
    or pushes_clamp_back(plan, place, lean, motion)

  // A motion that was free at this setting would be free at an extreme one too.
  clamp = plan.clamp else return
  if pushes_clamp_back(plan, place, lean, motion) { return }
  if goes_through_stop(plan, 0, stops[0], motion) { return }
  if goes_through_stop(plan, 1, stops[1], motion) { return }
  if goes_through_stop(plan, 2, stops[2], motion) { return }
  none_is_free(
    stop_extremes(plan.outline, plan.stops[0].spot),
    stop_extremes(plan.outline, plan.stops[1].spot),
    stop_extremes(plan.outline, plan.stops[2].spot),
    clamp_extremes(plan.outline, clamp.spot, clamp.lean),
    motion,
  )
}

spec fn goes_through_stop(plan: Plan, index: Size, place: Blend, motion: Motion) -> Bool {
  require index < plan.stops.size

  ends = stop_extremes(plan.outline, plan.stops[index].spot)
  place.work(ends[0], ends[1], motion) < 0
}

spec fn pushes_clamp_back(plan: Plan, place: Blend, lean: Blend, motion: Motion) -> Bool {
  clamp = plan.clamp else return false
  ends = clamp_extremes(plan.outline, clamp.spot, clamp.lean)
  place.of(lean.work(ends[0], ends[1], motion), lean.work(ends[2], ends[3], motion)) < 0
}

proof fn none_is_free(
  firsts: [StopPush],
  seconds: [StopPush],
  thirds: [StopPush],
  clamps: [Push],
  motion: Motion,
) {
  require all_hold(firsts, seconds, thirds, clamps), motion != Motion {}
  claim (every a in firsts { statics.work(a, motion) < 0 })
    or (every b in seconds { statics.work(b, motion) < 0 })
    or (every c in thirds { statics.work(c, motion) < 0 })
    or (every clamp in clamps { statics.work(clamp, motion) < 0 })

  a = firsts.first_where(push => statics.work(push, motion) >= 0) else return
  b = seconds.first_where(push => statics.work(push, motion) >= 0) else return
  c = thirds.first_where(push => statics.work(push, motion) >= 0) else return
  clamp = clamps.first_where(push => statics.work(push, motion) >= 0) else return
  statics.held_part_cannot_move([a, b, c], clamp, motion)
}

pub fn escapes(plan: Plan) -> List<Escape> {
  claim never panics
  claim result.is_empty() == is_held(plan)
  claim every escape in result {
    statics.is_free(escape.motion, worst_lines(plan).stops, worst_lines(plan).clamp)
      and statics.is_labeled_truly(escape, worst_lines(plan).stops, worst_lines(plan).clamp)
  }

  pivot =
    plan.stops.first().map(stop => plan.outline.position(stop.spot)) else plan.outline.middle()
  lines = worst_lines(plan)
  statics.escapes(lines.stops, lines.clamp, pivot.snapped())
}
