// What the inspector should know besides the verdict. `Job.cautions` lists both kinds.
import ./hardware { blocks }
import ./job { Microns }
import ./loads
import ./plan { Piece, Plan }
import ./review { passes }
import ./seating
import ./tolerance { used }

// Something that's worth putting right, though it doesn't stop a layout from passing.
pub type Caution =
  | on_rough_edge(stop: Size)
  | blocks_probe(piece: Piece, probe: Size)
  | barely_pressed(stop: Size)
  | wedged(stop: Size)
  | may_lift_off
  | over_tolerance(probe: Size, name: Text, used: Int)

// Where the pieces are, and how hard and how surely the stops are pressed.
pub fn about_pieces(plan: Plan) -> List<Caution> {
  claim every caution in result { caution is not :over_tolerance(_, _, _) }
  claim result.has(:may_lift_off) == (passes(plan) and not seating.is_sure(plan))

  var found = List<Caution>()
  for index, stop in plan.stops {
    if plan.outline.is_rough(stop.spot.edge) { found.push(:on_rough_edge(index)) }
  }

  for mounting in plan.mountings() {
    for index, probe in plan.probes {
      if blocks(mounting.footprint(), probe, plan.outline) {
        found.push(:blocks_probe(mounting.piece, index))
      }
    }
  }

  if not passes(plan) { return found }
  for index, load in loads.shares(plan) {
    if load < loads.lightest_share { found.push(:barely_pressed(index)) }
    if load > loads.heaviest_share { found.push(:wedged(index)) }
  }

  if not seating.is_sure(plan) { found.push(:may_lift_off) }
  found
}

// The points that a speck would shift by too much of their tolerance.
pub fn about_dirt(plan: Plan, speck: Microns) -> List<Caution> {
  claim every index, figure in used(plan, speck) {
    if figure is some(percent) and percent > 25 {
      result.has(:over_tolerance(index, plan.callouts[index].name, percent))
    }
  }

  claim every caution in result {
    caution is :over_tolerance(index, _, percent)
      and percent > 25
      and index < used(plan, speck).size
      and used(plan, speck)[index] == percent
  }

  var found = List<Caution>()
  for index, figure in used(plan, speck) {
    if figure is some(percent) and percent > tolerance.most_used {
      found.push(:over_tolerance(index, plan.callouts[index].name, percent))
    }
  }

  found
}
