// Looks for layouts that dirt disturbs little. It only proposes them, so it's free to round and to
// guess. suggest.stet decides whether one may be offered.
import ./callout { Callout }
import ./datums
import ./dirt { Gauge, Nudge }
import ./hardware { Head, Lean }
import ./job { Microns }
import ./loads { heaviest_share, lightest_share }
import ./outline { Datum, Outline, Spot }
import ./placing
import ./plan { Misfit, Piece, Plan, corner_margin }
import ./review
import ./tolerance

// About this many spots round the part are tried for each stop.
const spot_count = 44

// With datums, each stop has fewer edges to go on, and those get this many however short they are.
const spots_per_datum = 28
const leans: List<Lean> = [0, -15, 15, -30, 30, -45, 45]

const most_proposals = 3

// The search gives up once this many layouts have turned out not to fit together.
const most_misfits = 300

// Roomy spots keep well away from the corners, and are tried first. A small or crowded part may
// need tight ones, which are picked from all the places that a piece can be put. The last piece to
// be placed may have only a few millimeters that will do, so it tries every one of those places.
type Spacing = roomy | tight

// Three spots for stops. A lower Used figure is better, and then a lower cost.
data Trio { spots: List<Spot>, nudges: List<Nudge>, used: Int, cost: F64 }

data ClampPlace { spot: Spot, lean: Lean, head: Head }

// The shares of the clamp's force that every stop's load has to be between. Even loads are well
// inside the limits at which a review warns, and fair ones are just inside them.
table Loads | least: F64            | most: F64 {
  even      | 2.0 * lightest_share  | 0.7 * heaviest_share
  fair      | 1.05 * lightest_share | 0.95 * heaviest_share
  uneven    | 0.0                   | F64.infinity()
}

// The best layouts that `accepts` agrees to, each on a different set of edges. The pieces that
// `start` has stay as they are, and new stops come after its own. Layouts with uneven loads are
// only proposed if there are no others.
pub fn propose(start: Plan, speck: Microns, accepts: fn(Plan) -> Bool) -> List<Plan> {
  found = first_found(start, speck, [:even, :uneven], _ => true, accepts)
  if found.is_empty() or not tolerance.is_over(tolerance.highest_used(found[0], speck)) {
    return found
  }

  // Less even loads, or places nearer the corners, are worth having if they save a caution.
  within = first_found(start, speck, [:fair], trio => not tolerance.is_over(trio.used), accepts)
  all = within + found.filter(layout => not within.any(it => edges_of(it) == edges_of(layout)))
  all[..min(all.size, most_proposals)]
}

fn edges_of(layout: Plan) -> List<Size> { review.stop_spots(layout).map(spot => spot.edge) }

fn first_found(
  start: Plan,
  speck: Microns,
  choices: [Loads],
  is_wanted: fn(Trio) -> Bool,
  accepts: fn(Plan) -> Bool,
) -> List<Plan> {
  for loads in choices {
    for spacing in Spacing.all {
      (places, ranked) = (clamp_places(start, spacing), trios(start, spacing, speck))
      found = first_few(
        start,
        ranked,
        trio => if is_wanted(trio) { pressing(trio, places, loads) } else { [] },
        accepts,
      )
      if not found.is_empty() { return found }
    }
  }

  []
}

fn first_few(
  start: Plan,
  ranked: [Trio],
  places_for: fn(Trio) -> List<ClampPlace>,
  accepts: fn(Plan) -> Bool,
) -> List<Plan> {
  var found = List<Plan>(), edges_used = Set<List<Size>>(), misfits = 0
  for trio in ranked {
    if found.size == most_proposals or misfits > most_misfits { break }
    edges = trio.spots.map(spot => spot.edge)
    if edges_used.has(edges) { continue }

    var tries = 0
    for place in places_for(trio) {
      if tries == 5 { break }

      // Many of the best trios may be too close to the limit, which is no reason to give up.
      if not review.has_margin(start.outline, trio.spots, place.spot, place.lean) { continue }
      tries += 1
      if assemble(start, trio, place) is some(layout) and accepts(layout) {
        found.push(layout)
        edges_used.add(edges)
        break
      }

      misfits += 1
    }
  }

  found
}

// Every way to locate the part on three spots that are on its datums, with the best first. Each
// begins with the spots of the stops that the plan has.
fn trios(plan: Plan, spacing: Spacing, speck: Microns) -> List<Trio> {
  wanted = datums.still_wanted(plan) else return []
  count = if datums.marked(plan.outline).is_empty() { spot_count } else { spots_per_datum }

  // Each stop has a range of the spots to choose from, which it shares with any of the same letter.
  var spots = review.stop_spots(plan), choices = List.filled_by(plan.stops.size, i => (i, i + 1))
  for index, datum in wanted {
    if index > 0 and datum == wanted[index - 1] {
      choices.push(choices[choices.size - 1])
      continue
    }

    first = spots.size
    spots.append(stop_spots(plan, spacing, datum, count))
    choices.push((first, spots.size))
  }

  pushes = spots.map(spot => hardware.stop_push_at(plan.outline, spot))
  measured = plan.probes.map(probe => Gauge.of(probe, plan.outline))
  ends = [plan.outline.bounds().from, plan.outline.bounds().to].map(at => Gauge { at })

  var found = List<Trio>()
  for c in choices[2].0..choices[2].1 {
    for b in choices[1].0..min(choices[1].1, c) {
      for a in choices[0].0..min(choices[0].1, b) {
        nudges = dirt.nudges([pushes[a], pushes[b], pushes[c]])
        if nudges.is_empty() { continue }

        // The part's far ends count a little too, which breaks ties in favor of a wide stance.
        cost = worst_of(measured, nudges) + 0.05 * worst_of(ends, nudges)
        used = highest_used(measured, plan.callouts, nudges, speck)
        found.push(Trio { spots: [spots[a], spots[b], spots[c]], nudges, used, cost })
      }
    }
  }

  found.sort_by(trio => (trio.used, trio.cost.ordered_bits()))
  found
}

// It's 0 if no point has a tolerance. This rounds more quickly than the tables do.
fn highest_used(gauges: [Gauge], callouts: [Callout], nudges: [Nudge], speck: Microns) -> Int {
  var highest = 0
  for index, callout in callouts {
    limit = callout.tolerance else continue
    tenths = (gauges[index].worst(nudges) * F64(10 * speck)).round().to_int_clamped()
    highest = max(highest, tolerance.percent_of(limit, tenths))
  }

  highest
}

fn worst_of(gauges: [Gauge], nudges: [Nudge]) -> F64 {
  var worst = 0.0
  for gauge in gauges { worst = max(worst, gauge.worst(nudges)) }
  worst
}

// About `count` spots for a stop, on the smooth edges that have this letter.
fn stop_spots(plan: Plan, spacing: Spacing, datum: Datum?, count: Size) -> List<Spot> {
  smooth = spread_spots(plan.outline, spacing, plan.outline.smooth_edges(datum), count)
  piece = Piece.stop(plan.stops.size)
  free = smooth.filter(spot => has_free_hole(plan, piece, hardware.stop_head(plan.outline, spot)))
  if plan.stops.size == 2 and plan.clamp is not none { free } else { thinned(free, count) }
}

// Spots at even steps along these edges. A long edge has one near each end.
fn spread_spots(outline: Outline, spacing: Spacing, edges: [Size], count: Size) -> List<Spot> {
  if spacing == :tight {
    return edges.flat_map(edge => outline.spots(edge, corner_margin))
  }

  step = max(edges.sum(edge => outline.edge(edge).length()) / F64(count), 4.0)

  var spots = List<Spot>()
  for edge in edges {
    length = outline.whole_length(edge)
    usable = length - 4 * corner_margin
    steps = (F64(usable) / step).to_int_clamped(0, count)
    if steps == 0 {
      spots.push(Spot { edge, along: length / 2 })
      continue
    }

    for index in 0..=steps {
      spots.push(Spot { edge, along: 2 * corner_margin + usable * index / steps })
    }
  }

  spots
}

// Tight spots, or one on each of many short edges, would make too many trios.
fn thinned(spots: [Spot], about: Size) -> List<Spot> {
  count = min(spots.size, about + 8)
  List.filled_by(count, index => spots[index * spots.size / count])
}

fn has_free_hole(plan: Plan, piece: Piece, head: Head) -> Bool {
  plan.holes_for(piece, head).any(hole => not plan.blocks_any_probe(head.bolted_to(hole)))
}

// The plan's own clamp if it has one, and otherwise places for it all round the part.
fn clamp_places(plan: Plan, spacing: Spacing) -> List<ClampPlace> {
  if plan.clamp is some(clamp) { return [clamp_place(plan, clamp.spot, clamp.lean)] }

  spots = spread_spots(plan.outline, spacing, plan.outline.edge_numbers(), spot_count)
  var places = (if spacing == :tight { thinned(spots, spot_count) } else { spots }).flat_map(
    spot => leans.map(lean => clamp_place(plan, spot, lean))
  )
  if spacing == :tight and plan.stops.size == 3 {
    places.append(
      spots.filter_map(spot => clamp_place(plan, spot, try placing.best_lean(plan, spot)))
    )
  }

  places.filter(place => has_free_hole(plan, :clamp, place.head))
}

fn clamp_place(plan: Plan, spot: Spot, lean: Lean) -> ClampPlace {
  ClampPlace { spot, lean, head: hardware.clamp_head(plan.outline, spot, lean) }
}

// The least and the greatest share of the clamp's force that a stop would carry.
fn share_range(trio: Trio, head: Head) -> (F64, F64) {
  var least = F64.infinity(), most = 0.0
  for nudge in trio.nudges {
    share = -head.aim.dot(nudge.at(head.tip))
    (least, most) = (min(least, share), max(most, share))
  }

  (least, most)
}

// The places from which the clamp would press all three stops, with the most even loads first.
fn pressing(trio: Trio, places: [ClampPlace], loads: Loads) -> List<ClampPlace> {
  var found = places.filter(place => {
    (least, most) = share_range(trio, place.head)
    least > loads.least and most < loads.most
  })

  found.sort_by(place => {
    (least, most) = share_range(trio, place.head)
    (most / least + F64(place.lean.abs()) / 30.0).ordered_bits()
  })

  found
}

// It's none if the pieces get in each other's way.
fn assemble(plan: Plan, trio: Trio, place: ClampPlace) -> Plan? {
  {
    // Placing one of the plan's own pieces again could move it to another hole.
    var layout = if plan.clamp is none { plan.with_clamp(place.spot, place.lean) } else { plan }
    for index in plan.stops.size..3 { layout = layout.with_stop(index, trio.spots[index]) }
    layout
  } catch Misfit(_) {
    none
  }
}
