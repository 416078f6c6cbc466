// How much of each point's tolerance a speck of dirt would use.
import ./callout { Callout, Tolerance }
import ./cautions
import ./dirt { Effect }
import ./job { Microns }
import ./plan { Plan }

// Dirt may use this percentage of a tolerance at most.
pub const most_used = 25

// Each point's Used figure, or none if it has no tolerance. The list is empty if the stops don't
// locate the part.
pub fn used(plan: Plan, speck: Microns) -> List<Int?> {
  used_with(dirt.effects(plan), plan.callouts, speck)
}

fn used_with(effects: [Effect], callouts: [Callout], speck: Microns) -> List<Int?> {
  List.filled_by(effects.size, index => {
    callouts[index].tolerance.map(
      it => percent_of(it, shown_tenths(effects[index].worst * F64(speck)))
    )
  })
}

// This goes by the digits that the tables show, since multiplying by ten could round the other way.
fn shown_tenths(microns: F64) -> Int {
  microns.to_fixed(1).replace(".", "").to_int() else panic("A shift is a number.")
}

// A shift, in tenths of a micrometer, as a percentage that's rounded up.
pub fn percent_of(tolerance: Tolerance, tenths: Int) -> Int {
  claim (result - 1) * tolerance < 10 * tenths <= result * tolerance

  // The harm is a shift of over a quarter of the tolerance that passes unremarked.
  claim (result > most_used) == (4 * tenths > 10 * tolerance)

  (10 * tenths).ceil_div(tolerance)
}

pub fn highest_used(plan: Plan, speck: Microns) -> Int? {
  used(plan, speck).filter_map(figure => figure).max()
}

pub fn is_over(figure: Int?) -> Bool { figure is some(percent) and percent > most_used }

pub type Allowance = up_to(Microns) | no_speck

// The largest speck at which no point is over. It's none if there are no Used figures.
pub fn allowance(plan: Plan) -> Allowance? {
  claim (result is none) == every figure in used(plan, 1) { figure is none }
  claim if result is some(:up_to(largest)) {
    cautions.about_dirt(plan, largest).is_empty() and every speck: Microns {
      if speck > largest { used(plan, speck).any(is_over) }
    }
  }

  claim if result == Allowance.no_speck {
    every speck: Microns { used(plan, speck).any(is_over) }
  }

  effects = dirt.effects(plan)
  if used_with(effects, plan.callouts, 1).all(figure => figure is none) { return none }
  for speck in reverse 1..=500 {
    if not used_with(effects, plan.callouts, speck).any(is_over) { return :up_to(speck) }
  }

  :no_speck
}
