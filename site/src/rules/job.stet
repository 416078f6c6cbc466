// All that's saved about a part, and the examples that come with the page.
import json { Json }
import ./cautions { Caution }
import ./hardware { Lean, Probe }
import ./outline { Corner, Outline, Spot }
import ./plan { Plan }
import ./plate { Point, X, Y }
import ./review
import ./seating
import ./tolerance

pub type Newtons = Int where 1 <= it <= 5000, "The force must be from 1 to 5000 N."
pub type Microns = Int where 1 <= it <= 500, "The speck must be from 1 to 500 µm."

pub data Job is Json { name: Text, plan: Plan, force: Newtons = 100, speck: Microns = 50 }

pub fn Job.title(self) -> Str {
  if @name.is_blank() { "Unnamed part" } else { @name }
}

// The page and the setup sheet both list these.
pub fn Job.cautions(self) -> List<Caution> {
  // A point has the dirt caution just when its Used figure is over 25%.
  claim every index: Size {
    (any caution in result { caution is :over_tolerance(point, _, _) and point == index })
      == (tolerance.used(@plan, @speck).get(index) is some(some(percent)) and percent > 25)
  }

  // A layout that passes is sure to seat or says that it may not, and one that fails never does.
  claim result.has(:may_lift_off) == (review.passes(@plan) and not seating.is_sure(@plan))

  cautions.about_pieces(@plan) + cautions.about_dirt(@plan, @speck)
}

pub const most_earlier_jobs = 20

// Adds a job that's leaving the plate to the earlier ones, which have the latest first. An example
// that hasn't been changed isn't kept, so that looking through them never crowds out real work.
pub fn shelved(earlier: [Job], job: Job) -> List<Job> {
  if Example.all.any(example => example.job() == job) { return earlier }
  others = earlier.filter(other => other != job)
  [job] + others[..min(others.size, most_earlier_jobs - 1)]
}

pub table Example | title: Str           | fault: Str {
  bracket         | "Alternator bracket" | "lifts off a stop"
  gusset          | "Frame gusset"       | "turns"
  yoke            | "Damper yoke"        | "slides"
  hanger          | "Exhaust hanger"     | "passes"
}

pub fn Example.job(self) -> Job {
  plan = match self {
    :bracket => bracket()
    :gusset => gusset()
    :yoke => yoke()
    :hanger => hanger()
  } catch _ {
    panic("Every example can be built.")
  }

  Job { name: @title, plan }
}

fn bracket() -> Plan {
  corners: List<(X, Y)> = [
    (60, 56), (244, 56), (260, 72), (260, 108), (170, 108), (120, 158), (120, 180), (104, 196),
    (60, 196),
  ]
  probes = [bore(90, 168), bore(232, 82), on_edge(2, 18), on_edge(7, 22)]
  laid_out(
    Plan(part(corners, rough: [4, 5]), probes: probes),
    [(0, 40), (0, 130), (8, 50)],
    (3, 36),
    -15,
  )
}

fn gusset() -> Plan {
  probes = [bore(160, 140), bore(112, 80), bore(208, 80)]
  plan = Plan(part([(70, 60), (250, 60), (160, 180)]), probes: probes)
  laid_out(plan, [(0, 90), (1, 60), (2, 90)], (1, 115), 0)
}

fn yoke() -> Plan {
  corners: List<(X, Y)> = [
    (70, 60), (250, 60), (250, 170), (236, 184), (206, 184), (206, 112), (114, 112), (114, 184),
    (84, 184), (70, 170),
  ]
  probes = [bore(92, 160), bore(228, 160), on_edge(4, 16), on_edge(6, 56)]
  laid_out(
    Plan(part(corners, rough: [2, 8]), probes: probes),
    [(0, 20), (0, 90), (0, 160)],
    (5, 46),
    -20,
  )
}

fn hanger() -> Plan {
  corners: List<(X, Y)> = [
    (52, 70), (172, 70), (222, 120), (268, 120), (268, 172), (196, 172), (146, 122), (52, 122),
  ]
  probes = [bore(80, 96), bore(242, 146), on_edge(3, 26)]
  laid_out(
    Plan(part(corners, rough: [1]), probes: probes),
    [(0, 16), (2, 34), (7, 26)],
    (4, 56),
    -35,
  )
}

fn part(points: [(X, Y)], rough: [Int] = []) -> Outline {
  Outline(List.filled_by(points.size, i => Corner {
    at: Point { x: points[i].0, y: points[i].1 },
    is_rough: rough.has(i),
  }))
}

fn bore(x: X, y: Y) -> Probe { :bore(Point { x, y }) }
fn on_edge(edge: Size, along: Size) -> Probe { :on_edge(Spot { edge, along }) }

// Each place is an edge, and a distance along it.
fn laid_out(take plan: Plan, stops: [(Size, Size)], clamp: (Size, Size), lean: Lean) -> Plan {
  for index, (edge, along) in stops { plan = plan.with_stop(index, Spot { edge, along }) }
  plan.with_clamp(Spot { edge: clamp.0, along: clamp.1 }, lean)
}
