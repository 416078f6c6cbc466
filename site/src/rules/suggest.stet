// What the page suggests, and the rules that a suggestion keeps.
import ./datums
import ./dirt
import ./hardware { Stop }
import ./job { Microns }
import ./kept { Kept }
import ./outline { Spot }
import ./placing
import ./plan { Misfit, Piece, Plan, corner_margin, leaves_probe_room }
import ./review { passes }
import ./search
import ./statics
import ./tolerance
import ./vector { Segment }

// No suggested stop touches an edge that's marked as rough, or blocks the measuring probe.
// Near a corner, a stop that's on one edge could touch the next with its side.
pub spec fn is_fit_to_suggest(stop: Stop, plan: Plan) -> Bool {
  footprint = stop.footprint(plan.outline)
  leaves_probe_room(footprint, plan) and every index, corner in plan.outline.corners {
    if corner.is_rough {
      index != stop.spot.edge and every shape in footprint {
        shape.spine.gap_to(outline.side_from(plan.outline, index)) - shape.radius > 0.0
      }
    }
  }
}

pub fn is_well_placed(stop: Stop, plan: Plan) -> Bool {
  claim if result { is_fit_to_suggest(stop, plan) }

  footprint = stop.footprint(plan.outline)
  not plan.outline.is_rough(stop.spot.edge)
    and plan.outline.rough_edges().all(edge => footprint.all(shape => shape.gap_to(edge) > 0.0))
    and not plan.blocks_any_probe(footprint)
}

pub fn is_clamp_clear(plan: Plan) -> Bool {
  plan.clamp is some(clamp) and not plan.blocks_any_probe(clamp.footprint(plan.outline))
}

pub spec fn clamp_leaves_probe_room(plan: Plan) -> Bool {
  plan.clamp is some(clamp) and leaves_probe_room(clamp.footprint(plan.outline), plan)
}

// A stop that's kept has the same number, place and hole, and is held to the rule above like any
// other. A clamp that's kept has the same place, lean and hole. One that the page chooses is out of
// the probe's way.
spec fn may_be_offered(layout: Plan, kept: Kept) -> Bool {
  opaque
  passes(layout)
    and datums.is_on_datums(layout)
    and layout.outline == kept.part.outline
    and layout.probes == kept.part.probes
    and layout.callouts == kept.part.callouts
    and (every stop in layout.stops { is_fit_to_suggest(stop, layout) })
    and (every index, stop in kept.stops { stop is none or layout.stops.get(index) == stop })
    and if kept.clamp is none {
      clamp_leaves_probe_room(layout)
    } else {
      layout.clamp == kept.clamp
    }
}

fn is_acceptable(layout: Plan, kept: Kept) -> Bool {
  claim if result { may_be_offered(layout, kept) }

  layout.outline == kept.part.outline
    and layout.probes == kept.part.probes
    and layout.callouts == kept.part.callouts
    and has_kept_stops(layout, kept)
    and passes(layout)
    and layout.stops.all(stop => is_well_placed(stop, layout))
    and (if kept.clamp is none { is_clamp_clear(layout) } else { layout.clamp == kept.clamp })
}

fn has_kept_stops(layout: Plan, kept: Kept) -> Bool {
  for index, stop in kept.stops {
    if stop is not none and layout.stops.get(index) != stop { return false }
  }

  true
}

// Up to three layouts for the same part and points, each on a different set of edges. Those that
// dirt disturbs less come earlier. The speck only matters if a point has a tolerance.
pub fn layouts(kept: Kept, speck: Microns) -> List<Plan> {
  claim every layout in result { may_be_offered(layout, kept) }
  claim every i in 1..result.size { are_in_order(result[i - 1], result[i], speck) }

  start = kept.layout()
  if not start.stops.all(stop => is_well_placed(stop, start)) { return [] }
  found = search
    .propose(start, speck, proposal => {
      renumbered(proposal, kept) is some(layout) and is_acceptable(layout, kept)
    })
    .filter_map(proposal => renumbered(proposal, kept))
  acceptable_of(best_first(found, speck), kept, speck)
}

// The harm is a suggestion that has the inspector unbolt or reset a stop that she ticked. This asks
// for the suggestions just as the page does.
pub proof fn ticked_stop_stays(plan: Plan, ticked: [Piece], speck: Microns, index: Size) {
  require ticked.has(:stop(index)), index < plan.stops.size
  claim if Kept.of(plan, ticked) returns kept and layouts(kept, speck) returns found {
    every layout in found {
      layout.outline == plan.outline and layout.stops.get(index) == plan.stops[index]
    }
  }
}

// The same goes for the clamp.
pub proof fn ticked_clamp_stays(plan: Plan, ticked: [Piece], speck: Microns) {
  require ticked.has(:clamp), plan.clamp is not none
  claim if Kept.of(plan, ticked) returns kept and layouts(kept, speck) returns found {
    every layout in found {
      layout.outline == plan.outline and layout.clamp == plan.clamp
    }
  }
}

// The search has the kept stops first. This gives them their own numbers, and the new ones the
// rest.
fn renumbered(proposal: Plan, kept: Kept) -> Plan? {
  var stops = proposal.stops.filter(stop => not kept.stops.has(stop))
  for index, slot in kept.stops {
    if slot is some(stop) { stops.insert(index, stop) }
  }

  proposal.with_stops(stops)
}

// These two are what the claims above rest on, so that the search needs no proof.
fn best_first(proposals: [Plan], speck: Microns) -> List<Plan> {
  claim is_ranked(result, speck)

  proposals.sorted_by(layout => (used_rank(layout, speck), disturbance(layout)))
}

fn acceptable_of(ranked: [Plan], kept: Kept, speck: Microns) -> List<Plan> {
  proved require is_ranked(ranked, speck)
  claim every layout in result { may_be_offered(layout, kept) }
  claim every i in 1..result.size { are_in_order(result[i - 1], result[i], speck) }

  var offered = List<Plan>()
  for index, layout in ranked {
    invariant if offered.last() is some(last) {
      every later in ranked[index..] { are_in_order(last, later, speck) }
    }

    if is_acceptable(layout, kept) { offered.push(layout) }
  }

  offered
}

// Any two are in order, so dropping some leaves the rest in order.
spec fn is_ranked(ranked: [Plan], speck: Microns) -> Bool {
  every j in 0..ranked.size {
    every i in 0..j { are_in_order(ranked[i], ranked[j], speck) }
  }
}

// They go by their highest Used figures, and by their worst shifts where those tie.
spec fn are_in_order(earlier: Plan, later: Plan, speck: Microns) -> Bool {
  opaque
  used_rank(earlier, speck) < used_rank(later, speck)
    or (used_rank(earlier, speck) == used_rank(later, speck)
      and disturbance(earlier) <= disturbance(later))
}

// With no tolerances, all layouts tie.
fn used_rank(layout: Plan, speck: Microns) -> Int { tolerance.highest_used(layout, speck) else 0 }

// The worst shift that a layout is shown with, in millionths of the speck. Layouts that differ only
// by rounding tie, and so stay in the search's order, which favors a wide stance.
fn disturbance(layout: Plan) -> Int {
  ((dirt.worst_gain(layout) else 0.0) * 1_000_000.0).round().to_int_clamped()
}

// Whether a piece may be suggested for the place that it has in this layout.
fn is_good_place(layout: Plan, piece: Piece) -> Bool {
  claim if result { keeps_promise(layout, piece) }

  passes(layout) and match piece {
    :stop(index) => layout.stops.get(index) is some(stop) and is_well_placed(stop, layout)
    else => is_clamp_clear(layout)
  }
}

// What the green promises about the layout that comes of putting a piece on it.
spec fn keeps_promise(layout: Plan, piece: Piece) -> Bool {
  passes(layout) and datums.is_on_datums(layout) and match piece {
    :stop(index) => layout.stops.get(index) is some(stop) and is_fit_to_suggest(stop, layout)
    else =>
      layout.clamp is some(clamp) and leaves_probe_room(clamp.footprint(layout.outline), layout)
  }
}

spec fn may_be_green(plan: Plan, piece: Piece, spot: Spot) -> Bool {
  placing.put_at(plan, piece, spot) returns layout and keeps_promise(layout, piece)
}

// The green goes this far past its last place, so that one place alone can be seen. A press there
// is rounded to that place.
const overhang = 0.4

// The stretches of the outline where a stop or the clamp could go, to make the layout pass.
pub fn good_stretches(plan: Plan, piece: Piece) -> List<Segment> {
  joined(good_spots(plan, piece)).map(run => Segment {
    from: plan.outline.edge(run.edge).at(F64(run.first) - overhang),
    to: plan.outline.edge(run.edge).at(F64(run.last) + overhang),
  })
}

fn good_spots(plan: Plan, piece: Piece) -> List<Spot> {
  claim every spot in result { may_be_green(plan, piece, spot) }

  var spots = List<Spot>()
  for edge in 0..plan.outline.edge_count() {
    (first, last) = plan.outline.span(edge, corner_margin)
    for along in first..=last {
      spot = Spot { edge, along }
      if is_good_spot(plan, piece, spot) { spots.push(spot) }
    }
  }

  spots
}

// The spots of an edge from `first` to `last`, including both.
data Run { edge: Size, first: Size, last: Size }

// A run never bridges a spot that was left out.
fn joined(spots: [Spot]) -> List<Run> {
  claim every run in result {
    every along in run.first..=run.last { spots.has(Spot { edge: run.edge, along }) }
  }

  var runs = List<Run>()
  for spot in spots {
    if runs.last() is some(run) and run.edge == spot.edge and run.last == spot.along - 1 {
      runs[runs.size - 1].last = spot.along
    } else {
      runs.push(Run { edge: spot.edge, first: spot.along, last: spot.along })
    }
  }

  runs
}

fn is_good_spot(plan: Plan, piece: Piece, spot: Spot) -> Bool {
  claim if result { may_be_green(plan, piece, spot) }

  // Finding a hole is slow, so the forces are tried first.
  if not would_hold(plan, piece, spot) { return false }
  is_good_place(placing.put_at(plan, piece, spot) catch Misfit(_) { return false }, piece)
}

fn would_hold(plan: Plan, piece: Piece, spot: Spot) -> Bool {
  var stops = review.stop_pushes(plan)
  :stop(index) = piece else return statics.holds(
    stops,
    hardware.push_at(plan.outline, spot, placing.lean_at(plan, spot)),
  )

  moved = hardware.stop_push_at(plan.outline, spot)
  if index < stops.size { stops[index] = moved } else { stops.push(moved) }
  review.clamp_push(plan) is some(clamp) and statics.holds(stops, clamp)
}
