// What the page says about a plan.
import ./cautions { Caution }
import ./datums
import ./hardware { Probe }
import ./kept { Kept }
import ./movement { Movement }
import ./outline { Datum, Flaw }
import ./placing { NoPlace }
import ./plan { Misfit, Piece, Plan }
import ./review
import ./seating
import ./statics { Escape }
import ./suggest
import ./tolerance { Allowance }
import ./vector { Vector }

pub fn name_of(piece: Piece) -> Text {
  match piece {
    :stop(index) => "Stop {index + 1}"
    :clamp => "Clamp"
    :probe(index) => "P{index + 1}"
  }
}

// A piece's name as the subject of a sentence.
fn subject(piece: Piece) -> Text {
  if piece == :clamp { "The clamp" } else { name_of(piece) }
}

// A number with a true minus sign, and never a minus zero.
pub fn figure(number: F64, places: Int = 0) -> Text {
  digits = number.abs().to_fixed(places)
  if number < 0.0 and digits != 0.0.to_fixed(places) { "−{digits}" } else { digits }
}

pub fn position(point: Vector, places: Int = 0) -> Text {
  "({figure(point.x, places)}, {figure(point.y, places)})"
}

pub type Grade = unfinished | failed | passed
pub data Verdict { grade: Grade, title: Text, detail: Text }

// The page and the setup sheet both show this.
pub fn verdict(plan: Plan) -> Verdict {
  claim never panics
  claim (result.grade == :passed) == review.passes(plan)
  claim (result.title == "Passes") == review.passes(plan)
  claim (result.title == "Fails: too close to the limit") == review.is_too_close(plan)
  claim (result.title == "Fails: off its datums") == review.is_off_datums(plan)
  claim if result.grade == :unfinished { plan.stops.size < 3 or plan.clamp is none }

  if review.is_too_close(plan) {
    return Verdict {
      grade: :failed,
      title: "Fails: too close to the limit",
      detail: "A small error in setting up would let the part move. "
        + "Move or lean the clamp, or spread the stops.",
    }
  }

  if review.is_off_datums(plan) {
    return Verdict { grade: :failed, title: "Fails: off its datums", detail: datum_counts(plan) }
  }

  escapes = review.escapes(plan)
  first = escapes.first() else return Verdict {
    grade: :passed,
    title: "Passes",
    detail: "The clamp presses the part onto all three stops.",
  }

  if plan.stops.size < 3 {
    missing = (3 - plan.stops.size).with_noun("more stop", "more stops")
    return Verdict {
      grade: :unfinished,
      title: "Not held yet",
      detail: "Place {missing} against its edges.",
    }
  }

  if first.lifts is none { return loose(first) }
  if plan.clamp is none {
    return Verdict {
      grade: :unfinished,
      title: "Not held yet",
      detail: "The stops locate the part. Add a clamp to press it onto them.",
    }
  }

  stops = stops_named(escapes.filter_map(escape => escape.lifts))
  detail = if escapes.any(escape => escape.is_driven) {
    "A stop can only push, and this clamp needs one to pull. Move or lean the clamp, or move a stop."
  } else {
    "The clamp puts no load there, so nothing seats the part. Move or lean the clamp."
  }

  Verdict { grade: :failed, title: "Fails: it can lift off {stops}", detail }
}

fn datum_counts(plan: Plan) -> Text {
  datums.marked(plan.outline)
    .map(datum => {
      has = datums.stops_on(plan, datum).with_noun("stop", "stops")
      "Datum {datum.letter} has {has} and needs {datum.stops}."
    })
    .join(" ")
}

fn loose(escape: Escape) -> Verdict {
  (verb, detail) = if escape.motion.turn == 0 {
    (
      "slide",
      "All three stops push along parallel lines. Move one to an edge that faces another way.",
    )
  } else {
    ("turn", "The lines of all three stops meet in one point. Move a stop so that they don't.")
  }

  Verdict { grade: :failed, title: "Fails: it can {verb}", detail }
}

fn stops_named(indexes: [Size]) -> Text {
  match indexes {
    [one] => "stop {one + 1}"
    [one, other] => "stops {one + 1} and {other + 1}"
    else => "every stop"
  }
}

pub fn escape_title(escape: Escape) -> Text {
  if escape.lifts is some(index) { return "Lifts off stop {index + 1}" }
  if escape.motion.turn == 0 { "Slides" } else { "Turns" }
}

// Whether the part is as free to go the opposite way.
pub fn goes_both_ways(escape: Escape) -> Bool { escape.lifts is none and not escape.is_driven }

pub fn escape_detail(escape: Escape) -> Text {
  way = match Movement.of(escape.motion) {
    :slide(direction) if goes_both_ways(escape) => "{heading(direction)} or {heading(-direction)}"
    :slide(direction) => heading(direction)
    :turn(pivot, _) if goes_both_ways(escape) => "either way about {position(pivot)}"
    :turn(pivot, true) => "clockwise about {position(pivot)}"
    :turn(pivot, false) => "counterclockwise about {position(pivot)}"
  }

  if escape.is_driven { "The clamp drives it {way}." } else { "It's free to go {way}." }
}

fn heading(direction: Vector) -> Text {
  across = if direction.x < 0.0 { "left" } else { "right" }
  upright = if direction.y < 0.0 { "down" } else { "up" }
  if direction.y.abs() < 0.2 { return across }
  if direction.x.abs() < 0.2 { upright } else { "{upright} and {across}" }
}

pub fn caution_text(caution: Caution) -> Text {
  match caution {
    :on_rough_edge(stop) => "Stop {stop + 1} is on a rough edge, so parts won't seat alike."
    :blocks_probe(piece, probe) => "{subject(piece)} blocks the probe's way to P{probe + 1}."
    :barely_pressed(stop) =>
      "Stop {stop + 1} is barely pressed, so friction could keep the part off it."
    :wedged(stop) => "Stop {stop + 1} carries over three times the clamp's force."
    :may_lift_off => "Stops set {seating.tip_error} mm in or out can let the part lift off. "
      + "Spread the stops, or move or lean the clamp."
    :over_tolerance(probe, name, used) => {
      point = if name.is_empty() { "P{probe + 1}" } else { "P{probe + 1} ({name})" }
      "Dirt uses {used}% of the tolerance of {point}, and may use {tolerance.most_used}% at most."
    }
  }
}

pub fn allowance_text(allowance: Allowance) -> Text {
  limit = "{tolerance.most_used}% of its tolerance"
  match allowance {
    :up_to(speck) => "The largest speck at which no point is over {limit} is {speck} µm."
    :no_speck => "Even a speck of 1 µm is too much, since it puts a point over {limit}."
  }
}

// A load that isn't zero is never shown as zero, since that's the difference between pass and fail.
pub fn load_text(newtons: F64) -> Text {
  if newtons == 0.0 { return "no load" }
  amount = if newtons.abs() < 1.0 { "under 1 N" } else { "{figure(newtons.abs())} N" }
  if newtons < 0.0 { "would pull {amount}" } else { amount }
}

pub fn misfit_text(misfit: Misfit) -> Text {
  match misfit {
    :too_many_stops => "There are three stops already. Drag one to move it."
    :too_many_probes => "A part can have up to {plan.most_probes} points to measure."
    :hole_taken => "That hole is taken."
    :no_room(piece) => "{subject(piece)} would have no room, or no free hole within reach."
    :off_part(probe) => "P{probe + 1} is a bore, so it has to be at least 5 mm inside the part."
  }
}

pub fn no_place_text(reason: NoPlace) -> Text {
  match reason {
    :none_smooth(some(datum)) =>
      "The next stop goes on datum {datum.letter}, but all its edges are rough."
    :none_smooth(none) => "The next stop needs a smooth edge with no letter, and there's none."
    :none_fit(wanted) => {
      edges = wanted.map(datum => "datum {datum.letter}") else "an edge with no letter"
      "The next stop goes on {edges}, but there's no room with a free hole, "
        + "clear of rough edges and the probe's way."
    }
  }
}

// Why there's nothing to suggest, and which pieces are kept.
pub fn nothing_found_text(kept: Kept) -> Text {
  var names = List<Text>(), faults = ""
  for index, slot in kept.stops {
    stop = slot else continue
    names.push("stop {index + 1}")
    if kept.part.blocks_any_probe(stop.footprint(kept.part.outline)) {
      faults.add("Stop {index + 1} is in the probe's way. ")
    } else if not suggest.is_well_placed(stop, kept.part) {
      faults.add("Stop {index + 1} touches a rough edge. ")
    }
  }

  if kept.clamp is not none { names.push("the clamp") }
  rough = datums.all_rough(kept.part.outline)
  reason = if not rough.is_empty() {
    "Every edge of {datums_named(rough)} is rough, and no stop is suggested on a rough edge."
  } else if not faults.is_empty() {
    "{faults}No suggestion has such a stop, even one that's kept."
  } else if names.size == 4 {
    "Every piece is kept, and they don't pass as they are."
  } else {
    "The search doesn't try every place. "
      + "Stops need smooth edges that face at least two ways, with free holes behind them."
      + (if datums.marked(kept.part.outline).is_empty() {
        ""
      } else {
        " They have to be on the datums too."
      })
  }

  advice = if names.is_empty() {
    ""
  } else if rough.is_empty() {
    " Try letting {any_of(names)} move."
  } else {
    " It wouldn't be enough to let {any_of(names)} move."
  }

  "No layout was found. {reason}{advice}"
}

// Such as "stop 1, stop 2 or the clamp".
fn any_of(names: [Text]) -> Text {
  last = names.size - 1
  if last == 0 { names[0] } else { "{names[..last].join(", ")} or {names[last]}" }
}

// Such as "datum A", or "datums A and B".
pub fn datums_named(named: [Datum]) -> Text {
  letters = named.map(datum => datum.letter).join(" and ")
  if named.size == 1 { "datum {letters}" } else { "datums {letters}" }
}

pub fn dropped_text(lost: [Datum]) -> Text {
  [only] = lost else return "The letters A and B were dropped, since the two edges had one each."
  "The letter {only.letter} was dropped, since only one of the two edges had it."
}

pub fn flaw_text(flaw: Flaw) -> Text {
  match flaw {
    :too_few_corners => "A part needs at least three corners."
    :too_many_corners => "A part can have up to {outline.most_corners} corners."
    :touches_itself => "The outline can't cross itself, or come within 2 mm of itself."
  }
}

pub fn kind_of(probe: Probe) -> Str {
  if probe is :bore(_) { "bore" } else { "edge" }
}

pub fn shift_text(microns: F64, is_signed: Bool) -> Text {
  digits = figure(microns, places: 1)
  if is_signed and microns > 0.0 and digits != "0.0" { "+{digits}" } else { digits }
}
