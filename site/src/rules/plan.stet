// A part on the plate, with its stops, its clamp and its points to measure. Every plan can be
// built, though it may not hold the part.
import json { Json }
import ./callout { Callout }
import ./hardware { Capsule, Clamp, Head, Lean, Probe, Stop, blocks, overlap }
import ./outline { Datum, Outline, Spot }
import ./plate { Hole }
import ./vector { Vector }

pub const most_probes = 12

// Stops and the clamp are put at least this far from a corner, where a burr is likeliest.
pub const corner_margin = 4

pub type Piece = stop(Size) | clamp | probe(Size)

// Why a change can't be made.
pub type Misfit =
  | too_many_stops
  | too_many_probes
  | hole_taken
  | no_room(Piece)
  | off_part(probe: Size)

pub type Plan {
  pub readonly outline: Outline,
  pub readonly stops: List<Stop> = [],
  pub readonly clamp: Clamp? = none,
  pub readonly probes: List<Probe> = [],
  // Each point's name and tolerance, in the same order.
  pub readonly callouts: List<Callout> = [],
}
  claim @stops.size <= 3 and @probes.size <= most_probes
  claim @callouts.size == @probes.size
  // Each stop is mounted in its own hole, and so is the clamp.
  // allow(slow-guard): There are at most three stops.
  claim every later in 0..@stops.size {
    every earlier in 0..later { @stops[earlier].hole != @stops[later].hole }
  }
  claim every stop in @stops { stop.hole != @clamp?.hole }
  claim are_on_edges(@outline, @stops, @clamp)
  claim can_be_bolted(@outline, @stops, @clamp)

spec fn have_own_holes(stops: [Stop], clamp: Clamp?) -> Bool {
  every index, stop in stops {
    stop.hole != clamp?.hole and every earlier in 0..index { stops[earlier].hole != stop.hole }
  }
}

spec fn are_on_edges(outline: Outline, stops: [Stop], clamp: Clamp?) -> Bool {
  (every stop in stops { outline.has_spot(stop.spot) })
    and (if clamp is some(it) { outline.has_spot(it.spot) })
}

// Each arm reaches its hole, and clears the part and the other pieces.
spec fn can_be_bolted(outline: Outline, stops: [Stop], clamp: Clamp?) -> Bool {
  opaque
  (every index, stop in stops {
    is_bolted(stop.head(outline), stop.hole, outline, stops[..index])
  }) and (if clamp is some(it) { is_bolted(it.head(outline), it.hole, outline, stops) })
}

spec fn is_bolted(head: Head, hole: Hole, outline: Outline, others: [Stop]) -> Bool {
  head.fits(hole, outline)
    and every other in others { not overlap(head.bolted_to(hole), other.footprint(outline)) }
}

// A plan is saved as its parts, so that one from a file goes through `Plan.new` like any other.
// Jobs from before there were tolerances have no callouts.
pub data Parts is Json {
  outline: Outline,
  stops: List<Stop>,
  clamp: Clamp?,
  probes: List<Probe>,
  callouts: List<Callout> = [],
}

pub Plan is StandIn {
  rejection = "can't be built"

  fn stand_in(self) -> Parts {
    Parts { outline: @outline, stops: @stops, clamp: @clamp, probes: @probes, callouts: @callouts }
  }

  fn from_stand_in(take parts: Parts) -> Plan? {
    if not parts.callouts.is_empty() and parts.callouts.size != parts.probes.size { return none }
    Plan(parts.outline, parts.stops, parts.clamp, parts.probes, parts.callouts) catch Misfit(_) {
      none
    }
  }
}

// Every plan is made here, which is where it's checked that the pieces fit. A point that's past
// the last callout gets a blank one.
pub fn Plan.new(
  take outline: Outline,
  stops: [Stop] = [],
  clamp: Clamp? = none,
  probes: [Probe] = [],
  callouts: [Callout] = [],
) -> Plan {
  claim if succeeds {
    result.outline == outline
      and result.stops == stops
      and result.clamp == clamp
      and result.probes == probes
      and every index, callout in result.callouts {
        callout == (callouts.get(index) else Callout {})
      }
  }

  claim if succeeds and callouts.size == probes.size { result.callouts == callouts }

  claim succeeds
    == (stops.size <= 3
      and probes.size <= most_probes
      and have_own_holes(stops, clamp)
      and are_on_edges(outline, stops, clamp)
      and can_be_bolted(outline, stops, clamp)
      and every probe in probes { probe.is_on(outline) })

  if stops.size > 3 { fail Misfit.too_many_stops }
  if probes.size > most_probes { fail Misfit.too_many_probes }
  for index, stop in stops {
    if stop.hole == clamp?.hole or stops[..index].any(other => other.hole == stop.hole) {
      fail Misfit.hole_taken
    }
  }

  if crowded_pieces(outline, stops, clamp).first() is some(piece) { fail Misfit.no_room(piece) }
  if probes.find_where(probe => not probe.is_on(outline)) is some(index) {
    fail Misfit.off_part(index)
  }

  Plan {
    outline,
    stops,
    clamp,
    probes,
    callouts: List.filled_by(probes.size, index => callouts.get(index) else Callout {}),
  }
}

// The pieces that are off their edges, can't reach their holes, or run into the part or an earlier
// piece.
fn crowded_pieces(outline: Outline, stops: [Stop], clamp: Clamp?) -> List<Piece> {
  claim if result.is_empty() { are_on_edges(outline, stops, clamp) }
  claim if result.is_empty() { can_be_bolted(outline, stops, clamp) }
  claim if are_on_edges(outline, stops, clamp) and can_be_bolted(outline, stops, clamp) {
    result.is_empty()
  }

  var crowded = List<Piece>(), taken = List<Capsule>()
  for index, stop in stops {
    invariant if crowded.is_empty() {
      every i in 0..index { outline.has_spot(stops[i].spot) }
    }

    invariant if crowded.is_empty() {
      every i in 0..index {
        every shape in stops[i].footprint(outline) {
          any it in taken { identical(it, shape) }
        }
      }
    }

    invariant if crowded.is_empty() {
      every i in 0..index {
        is_bolted(stops[i].head(outline), stops[i].hole, outline, stops[..i])
      }
    }

    invariant every shape in taken {
      any i in 0..index {
        any it in stops[i].footprint(outline) { identical(it, shape) }
      }
    }

    invariant if are_on_edges(outline, stops, clamp) and can_be_bolted(outline, stops, clamp) {
      crowded.is_empty()
    }

    if outline.has_spot(stop.spot) and has_room(stop.head(outline), stop.hole, outline, taken) {
      taken.append(stop.footprint(outline))
    } else {
      crowded.push(:stop(index))
    }
  }

  if clamp is some(last)
      and not (outline.has_spot(last.spot)
        and has_room(last.head(outline), last.hole, outline, taken)) {
    crowded.push(:clamp)
  }

  crowded
}

fn has_room(head: Head, hole: Hole, outline: Outline, taken: [Capsule]) -> Bool {
  head.fits(hole, outline) and not overlap(head.bolted_to(hole), taken)
}

// The holes that a piece could be bolted to, if its head were there.
pub fn Plan.holes_for(self, piece: Piece, head: Head) -> List<Hole> {
  var taken = List<Capsule>()
  for index, stop in @stops {
    if piece != :stop(index) { taken.append(stop.footprint(@outline)) }
  }

  if piece != :clamp and @clamp is some(clamp) { taken.append(clamp.footprint(@outline)) }
  plate.holes.filter(hole => head.reaches(hole) and has_room(head, hole, @outline, taken))
}

// Whether a piece that takes up this room would be in the probe's way to any point.
pub fn Plan.blocks_any_probe(self, footprint: [Capsule]) -> Bool {
  claim result == not leaves_probe_room(footprint, self)

  @probes.any(probe => blocks(footprint, probe, @outline))
}

pub spec fn leaves_probe_room(footprint: [Capsule], plan: Plan) -> Bool {
  every probe in plan.probes {
    every shape in footprint { hardware.are_apart(shape, probe.path(plan.outline)) }
  }
}

// A hole that leaves the probe's way clear comes first. Next is the one that the piece is in, and
// then the one that's most nearly straight behind it.
pub fn Plan.ranked_holes(self, piece: Piece, head: Head, present: Hole?) -> List<Hole> {
  behind = head.joint - head.aim * 15.0
  @holes_for(piece, head).sorted_by(
    hole => (
      @blocks_any_probe(head.bolted_to(hole)),
      hole != present,
      (behind.distance_to(Vector.of(hole.center())) * 100.0).to_int_clamped(),
    )
  )
}

fn Plan.best_hole(self, piece: Piece, head: Head, present: Hole?) -> Hole {
  @ranked_holes(piece, head, present).first() else fail Misfit.no_room(piece)
}

// Moves a stop, or adds one if the index is past the last.
pub fn Plan.with_stop(self, index: Size, spot: Spot) -> Plan {
  claim if succeeds {
    result.outline == @outline and result.clamp == @clamp and result.probes == @probes
  }

  claim if succeeds { result.callouts == @callouts }

  claim if succeeds and index <= @stops.size {
    result.stops.size == max(@stops.size, index + 1)
      and result.stops[index].spot == spot
      and every other, stop in @stops { other == index or result.stops[other] == stop }
  }

  if index >= 3 { fail Misfit.too_many_stops }
  if not @outline.has_spot(spot) { fail Misfit.no_room(:stop(index)) }
  hole = @best_hole(:stop(index), hardware.stop_head(@outline, spot), @stops.get(index)?.hole)
  Plan(copy @outline, put(@stops, index, Stop { spot, hole }), @clamp, @probes, @callouts)
}

pub fn Plan.with_clamp(self, spot: Spot, lean: Lean) -> Plan {
  claim if succeeds {
    result.outline == @outline and result.stops == @stops and result.probes == @probes
  }

  claim if succeeds { result.clamp?.spot == spot and result.clamp?.lean == lean }
  claim if succeeds { result.callouts == @callouts }

  if not @outline.has_spot(spot) { fail Misfit.no_room(:clamp) }
  hole = @best_hole(:clamp, hardware.clamp_head(@outline, spot, lean), @clamp?.hole)
  Plan(@outline, @stops, Clamp { spot, lean, hole }, @probes, @callouts)
}

// Moves a point to measure, or adds one if the index is past the last.
pub fn Plan.with_probe(self, index: Size, probe: Probe) -> Plan {
  claim if succeeds {
    result.callouts == @callouts or result.callouts == @callouts + [Callout {}]
  }

  Plan(@outline, @stops, @clamp, put(@probes, index, probe), @callouts)
}

pub fn Plan.with_callout(self, index: Size, callout: Callout) -> Plan {
  require index < @probes.size

  Plan(@outline, @stops, @clamp, @probes, put(@callouts, index, callout))
}

fn put<T: Copy>(items: [T], index: Size, item: T) -> List<T> {
  if index < items.size { items[..index] + [item] + items[index + 1..] } else { items + [item] }
}

// Bolts a stop or the clamp to another hole, and leaves its tip where it is.
pub fn Plan.with_hole(self, piece: Piece, hole: Hole) -> Plan {
  claim if succeeds { result.probes == @probes and result.callouts == @callouts }

  var stops = @stops, clamp = @clamp
  match piece {
    :stop(index) => stops[index].hole = hole
    :clamp => if edit clamp is some(moved) { moved.hole = hole }
    :probe(_) => {}
  }

  Plan(@outline, stops, clamp, @probes, @callouts) catch Misfit(misfit) {
    // Of two pieces that collide, it's the one that was moved that has no room.
    fail if misfit is :no_room(_) { Misfit.no_room(piece) } else { misfit }
  }
}

pub fn Plan.without(self, piece: Piece) -> Plan {
  // The points that are left keep their own names and tolerances.
  claim if succeeds and piece is :probe(index) {
    result.probes == @probes[..index] + @probes[index + 1..]
      and result.callouts == @callouts[..index] + @callouts[index + 1..]
  }

  claim if succeeds and piece is not :probe(_) {
    result.probes == @probes and result.callouts == @callouts
  }

  var stops = @stops, clamp = @clamp, probes = @probes, callouts = @callouts
  match piece {
    :stop(index) => _ = stops.remove(index)
    :clamp => clamp = none
    :probe(index) => {
      _ = probes.remove(index)
      _ = callouts.remove(index)
    }
  }

  Plan(@outline, stops, clamp, probes, callouts)
}

// Marking an edge moves nothing.
pub fn Plan.with_rough_toggled(self, edge: Size) -> Plan {
  claim if succeeds { result.probes == @probes and result.callouts == @callouts }

  Plan(@outline.with_rough_toggled(edge), @stops, @clamp, @probes, @callouts)
}

pub fn Plan.with_datum(self, edge: Size, datum: Datum?) -> Plan {
  claim if succeeds { result.probes == @probes and result.callouts == @callouts }

  Plan(@outline.with_datum(edge, datum), @stops, @clamp, @probes, @callouts)
}

pub fn Plan.has_tolerances(self) -> Bool { @callouts.any(callout => callout.tolerance is not none) }

pub fn Plan.pieces(self) -> List<Piece> {
  clamps: List<Piece> = if @clamp is none { [] } else { [:clamp] }
  List.filled_by(@stops.size, i => Piece.stop(i))
    + clamps
    + List.filled_by(@probes.size, i => Piece.probe(i))
}

// A stop or the clamp, as it's bolted down.
pub data Mounting { piece: Piece, head: Head, hole: Hole }

pub fn Mounting.footprint(self) -> List<Capsule> { @head.bolted_to(@hole) }

// It's none for a point to measure.
pub fn Plan.mounting(self, piece: Piece) -> Mounting? {
  match piece {
    :stop(index) =>
      @stops.get(index).map(it => Mounting { piece, head: it.head(@outline), hole: it.hole })
    :clamp => @clamp.map(it => Mounting { piece, head: it.head(@outline), hole: it.hole })
    :probe(_) => none
  }
}

// One for each stop, and then the clamp's.
pub fn Plan.mountings(self) -> List<Mounting> { @pieces().filter_map(piece => @mounting(piece)) }

// The spot of a piece that's against an edge.
pub fn Plan.spot_of(self, piece: Piece) -> Spot? {
  match piece {
    :stop(index) => @stops.get(index)?.spot
    :clamp => @clamp?.spot
    :probe(index) => if @probes.get(index) is some(:on_edge(spot)) { spot } else { none }
  }
}

pub fn Plan.with_piece_at(self, piece: Piece, spot: Spot) -> Plan {
  match piece {
    :stop(index) => @with_stop(index, spot)
    :clamp => @with_clamp(spot, @clamp?.lean else 0)
    :probe(index) => @with_probe(index, :on_edge(spot))
  }
}

// It's none if these stops don't fit.
pub fn Plan.with_stops(self, stops: [Stop]) -> Plan? {
  Plan(@outline, stops, @clamp, @probes, @callouts) catch Misfit(_) { none }
}

// The part and its points, with no stops or clamp.
pub fn Plan.bare(self) -> Plan {
  claim result.outline == @outline and result.probes == @probes and result.callouts == @callouts
  claim result.stops.is_empty() and result.clamp is none

  Plan(@outline, [], none, @probes, @callouts) catch Misfit(_) {
    panic("Taking pieces away leaves room.")
  }
}
