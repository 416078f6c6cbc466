// Where the force arrows go, and where the labels go so as to keep clear of them.
import ./datums
import ./hardware { Capsule, Probe, overlap }
import ./loads
import ./outline { Datum, Outline }
import ./plan { Plan }
import ./review
import ./vector { Segment, Vector }

// An arrow for each stop and then the clamp, whose length shows how hard it pushes. There are none
// unless the part is held.
pub fn force_arrows(plan: Plan) -> List<Segment> {
  if not review.is_held(plan) { return [] }
  shares = loads.shares(plan) + [1.0]
  scale = 30.0 / (shares.max() else 1.0)
  heads = plan.mountings().map(mounting => mounting.head)
  List.filled_by(heads.size, index => {
    head = heads[index]
    Segment { from: head.tip, to: head.tip + head.aim * (4.0 + shares[index] * scale) }
  })
}

// The middle of each point's label.
pub fn points(plan: Plan) -> List<Vector> { point_rooms(plan, arrow_rooms(plan)).map(middle) }

fn point_rooms(plan: Plan, arrows: [Capsule]) -> List<Capsule> {
  var rooms = List.filled_by(plan.probes.size, index => {
    point_room(index, place_round(plan.probes[index], plan.outline, 0)[0])
  })

  for index, probe in plan.probes {
    if not overlap([rooms[index]], arrows) { continue }
    rooms[index] = first_clear(
      ring => place_round(probe, plan.outline, ring + 1).map(at => point_room(index, at)),
      arrows + rooms[..index] + rooms[index + 1..],
      drawn_rooms(plan),
    )
  }

  rooms
}

// Ring 0 is the usual place. The others go all round the point, from the usual side to the far one.
fn place_round(probe: Probe, outline: Outline, ring: Int) -> List<Vector> {
  at = probe.position(outline)
  usual = if probe is :on_edge(spot) { outline.inward(spot.edge) * 7.0 } else { Vector { y: -8.5 } }
  if ring == 0 { return [at + usual] }
  List.filled_by(16, index => {
    angle = (22.5 * F64(if index % 2 == 0 { index / 2 } else { -(index + 1) / 2 })).to_radians()
    at + usual.turned(angle).unit() * (6.0 + 4.0 * F64(ring))
  })
}

// A datum's letter is in a box at `at`, which is joined to `foot` on its edge.
pub data Flag { datum: Datum, edge: Size, foot: Vector, at: Vector }

// There's one for each edge that has a letter.
pub fn flags(plan: Plan) -> List<Flag> {
  if datums.marked(plan.outline).is_empty() { return [] }
  (arrows, drawn) = (arrow_rooms(plan), drawn_rooms(plan))
  var found = List<Flag>(), taken = arrows + point_rooms(plan, arrows)
  for edge, side in plan.outline.edges() {
    datum = plan.outline.datum(edge) else continue
    room = first_clear(ring => flag_rooms(side, ring), taken, drawn)
    found.push(Flag { datum, edge, foot: side.at(side.nearest(middle(room))), at: middle(room) })
    taken.push(room)
  }

  found
}

// As on a drawing, a flag stands outside the part if it can, and near the middle of its edge. If a
// stop takes up a short edge, the flag leans out past a corner.
fn flag_rooms(side: Segment, ring: Int) -> List<Capsule> {
  (length, inward) = (side.length(), side.direction().left() * (8.0 + 4.0 * F64(ring)))
  places = [4.0, 3.0, 5.0, 2.0, 6.0, 1.0, 7.0].map(eighths => length * eighths / 8.0)
    + [length / 2.0 - 13.0, length / 2.0 + 13.0]
  [-inward, inward].flat_map(offset => places.map(along => {
    at = side.at(along) + offset
    Capsule { spine: Segment { from: at, to: at }, radius: 5.0 }
  }))
}

// It takes the nearest ring that has a place which no arrow or label has taken, and a wide enough
// one always does. There it keeps clear of what else is drawn, if it can.
fn first_clear(ring: fn(Int) -> List<Capsule>, taken: [Capsule], drawn: [Capsule]) -> Capsule {
  var number = 0
  loop {
    clear = ring(number).filter(room => not overlap([room], taken))
    if (clear.first_where(room => not overlap([room], drawn)) else clear.first()) is some(room) {
      return room
    }

    number += 1
  }
}

// The labels from P10 on are wider.
fn point_room(index: Size, at: Vector) -> Capsule {
  half = Vector { x: if index < 9 { 1.2 } else { 2.8 } }
  Capsule { spine: Segment { from: at - half, to: at + half }, radius: 4.0 }
}

fn middle(room: Capsule) -> Vector { (room.spine.from + room.spine.to) / 2.0 }

fn arrow_rooms(plan: Plan) -> List<Capsule> {
  force_arrows(plan).map(spine => Capsule { spine, radius: 1.9 })
}

// The edges, the pieces and the points.
fn drawn_rooms(plan: Plan) -> List<Capsule> {
  plan.outline.edges().map(spine => Capsule { spine, radius: 0.0 })
    + plan.mountings().flat_map(mounting => mounting.footprint())
    + plan.probes.map(probe => Capsule { ..probe.path(plan.outline), radius: hardware.bore_radius })
}
