// What the page suggests, and the rules that a suggestion keeps.
import ./hardware { Capsule, Stop, blocks }
import ./outline { Spot }
import ./placing
import ./plan { Misfit, Piece, Plan, corner_margin }
import ./review { passes }
import ./search
import ./statics
import ./vector { Segment }

// No suggested stop touches an edge that's marked as rough, or blocks the measuring probe.
// Near a corner, a stop that's on one edge could touch the next with its side.
pub spec fn is_fit_to_suggest(stop: Stop, plan: Plan) -> Bool {
  footprint = stop.footprint(plan.outline)
  leaves_probe_room(footprint, plan) and every index, corner in plan.outline.corners {
    if corner.is_rough {
      index != stop.spot.edge and every shape in footprint {
        shape.spine.gap_to(outline.side_from(plan.outline, index)) - shape.radius > 0.0
      }
    }
  }
}

spec fn leaves_probe_room(footprint: [Capsule], plan: Plan) -> Bool {
  every probe in plan.probes {
    every shape in footprint { hardware.are_apart(shape, probe.path(plan.outline)) }
  }
}

pub fn is_well_placed(stop: Stop, plan: Plan) -> Bool {
  claim if result { is_fit_to_suggest(stop, plan) }

  footprint = stop.footprint(plan.outline)
  not plan.outline.is_rough(stop.spot.edge)
    and plan.outline.rough_edges().all(edge => footprint.all(shape => shape.gap_to(edge) > 0.0))
    and not blocks_any(footprint, plan)
}

fn blocks_any(footprint: [Capsule], plan: Plan) -> Bool {
  claim result == not leaves_probe_room(footprint, plan)

  plan.probes.any(probe => blocks(footprint, probe, plan.outline))
}

fn is_clamp_clear(plan: Plan) -> Bool {
  plan.clamp is some(clamp) and not blocks_any(clamp.footprint(plan.outline), plan)
}

fn is_acceptable(layout: Plan, plan: Plan, keeps_clamp: Bool) -> Bool {
  claim if result {
    passes(layout) and layout.outline == plan.outline and layout.probes == plan.probes
  }

  claim if result {
    every stop in layout.stops { is_fit_to_suggest(stop, layout) }
  }

  layout.outline == plan.outline
    and layout.probes == plan.probes
    and passes(layout)
    and layout.stops.all(stop => is_well_placed(stop, layout))
    and (keeps_clamp or is_clamp_clear(layout))
}

// Up to three layouts for the same part and points, each on a different set of edges. Those that
// dirt disturbs less come earlier.
pub fn layouts(plan: Plan, keeps_clamp: Bool) -> List<Plan> {
  claim every layout in result {
    passes(layout)
      and layout.outline == plan.outline
      and layout.probes == plan.probes
      and every stop in layout.stops { is_fit_to_suggest(stop, layout) }
  }

  bare = plan.bare(keeps_clamp)
  found = search.propose(bare, layout => is_acceptable(layout, plan, bare.clamp is not none))

  // This is what the claim rests on, so that the search needs no proof.
  found.filter(layout => is_acceptable(layout, plan, bare.clamp is not none))
}

// Whether a piece may be suggested for the place that it has in this layout.
fn is_good_place(layout: Plan, piece: Piece) -> Bool {
  claim if result { passes(layout) }
  claim if result and piece is :stop(index) and layout.stops.get(index) is some(stop) {
    is_fit_to_suggest(stop, layout)
  }

  passes(layout) and match piece {
    :stop(index) => layout.stops.get(index) is some(stop) and is_well_placed(stop, layout)
    else => is_clamp_clear(layout)
  }
}

// The stretches of the outline where a stop or the clamp could go, to make the layout pass.
pub fn good_stretches(plan: Plan, piece: Piece) -> List<Segment> {
  var stretches = List<Segment>()
  for edge in 0..plan.outline.edge_count() {
    var follows_good_spot = false
    for along in corner_margin..=plan.outline.whole_length(edge) - corner_margin {
      spot = Spot { edge, along }
      is_good = is_good_spot(plan, piece, spot)
      at = plan.outline.position(spot)
      if is_good and follows_good_spot {
        stretches[stretches.size - 1].to = at
      } else if is_good {
        stretches.push(Segment { from: at, to: at })
      }

      follows_good_spot = is_good
    }
  }

  stretches
}

fn is_good_spot(plan: Plan, piece: Piece, spot: Spot) -> Bool {
  // Finding a hole is slow, so the forces are tried first.
  if not would_hold(plan, piece, spot) { return false }
  is_good_place(placing.put_at(plan, piece, spot) catch Misfit(_) { return false }, piece)
}

fn would_hold(plan: Plan, piece: Piece, spot: Spot) -> Bool {
  var stops = review.stop_pushes(plan)
  :stop(index) = piece else return statics.holds(
    stops,
    hardware.push_at(plan.outline, spot, placing.lean_at(plan, spot)),
  )

  moved = hardware.push_at(plan.outline, spot)
  if index < stops.size { stops[index] = moved } else { stops.push(moved) }
  review.clamp_push(plan) is some(clamp) and statics.holds(stops, clamp)
}
