// What every suggestion keeps: the part, its points, and the pieces that are ticked.
import ./hardware { Clamp, Stop }
import ./plan { Misfit, Piece, Plan }

// It has nothing of the other pieces, so it stays the same when one of those is moved.
pub type Kept {
  // The part and its points, with no stops or clamp.
  pub readonly part: Plan,
  // For each of the three numbers, the stop that has it, if that's kept.
  pub readonly stops: List<Stop?>,
  pub readonly clamp: Clamp?,
}

// A tick for a piece that the plan doesn't have keeps nothing.
pub fn Kept.of(plan: Plan, ticked: [Piece]) -> Kept {
  claim result.part.outline == plan.outline and result.part.probes == plan.probes
  claim result.part.callouts == plan.callouts
  claim result.clamp == if ticked.has(:clamp) { plan.clamp } else { none }
  claim result.stops.size == 3
  claim every index, stop in result.stops {
    stop == if ticked.has(:stop(index)) { plan.stops.get(index) } else { none }
  }

  Kept {
    part: plan.bare(),
    stops: List.filled_by(3, i => if ticked.has(:stop(i)) { plan.stops.get(i) } else { none }),
    clamp: if ticked.has(:clamp) { plan.clamp } else { none },
  }
}

// The part with just the kept pieces round it. Its stops are numbered from 1, with no gaps.
pub fn Kept.layout(self) -> Plan {
  stops = @stops.filter_map(stop => stop)
  Plan(@part.outline, stops, @clamp, @part.probes, @part.callouts) catch Misfit(_) {
    panic("These pieces fitted together on the plate.")
  }
}
