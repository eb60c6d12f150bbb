// Where things are on a site, worked out from the plan alone. It shares nothing with rig.stet or
// constraints.stet, so that tests can hold them to it.
import ./plan { Bucket, Hole, Plan }
import ./vector { Rectangle, Segment, Vector, xy }

// The numbers of the girders that are hung. A pose begins with their positions, in this order.
pub fn hung_girders(built: Plan) -> List<Size> {
  List
    .filled_by(built.mounts.size, girder => Size(girder))
    .filter(girder => built.mounts[girder] is not none)
}

// The point of a girder that's `along` meters from its left end, and `above` its line of holes.
pub fn girder_point(
  built: Plan,
  pose: [F64],
  girder: Size,
  along: F64,
  above: F64 = 0.0,
) -> Vector {
  mount = built.mounts[girder] else panic("it's in the yard")
  position = pose[built.mounts[..girder].count(other => other is not none)]
  hanger = built.site.hangers[mount.hanger]
  out = along - F64(mount.notch) / 2.0
  if hanger.travel != :pivot { return hanger.at + xy(out, position + above) }
  (cos, sin) = (position.cos(), position.sin())
  hanger.at + xy(out * cos - above * sin, out * sin + above * cos)
}

pub fn girder_line(built: Plan, pose: [F64], girder: Size, above: F64 = 0.0) -> Segment {
  Segment {
    from: girder_point(built, pose, girder, 0.0, above: above),
    to: girder_point(built, pose, girder, F64(built.site.supplies.girders[girder]), above: above),
  }
}

// The tops of the floors, and then of the girders.
pub fn tops(built: Plan, pose: [F64]) -> List<Segment> {
  floors = built.site.blocks.filter(block => block.material == :floor).map(block => block.bounds)
  floors.map(it => Segment { from: xy(it.left, it.top), to: xy(it.right, it.top) })
    + hung_girders(built).map(girder => girder_line(built, pose, girder, above: 0.1))
}

// The buckets that hang on a rope of their own. Their positions follow the girders' in a pose.
pub fn counterweights(built: Plan) -> List<Bucket> {
  built.buckets.filter(bucket => bucket.hook.column is not none)
}

// The rope from a hole to the pulley that's on the jib, 10 m up, straight over it in the plan.
fn rope_paid_out(built: Plan, pose: [F64], hole: Hole) -> F64 {
  planned = built.place_of(hole) else panic("there's no such hole")
  now = girder_point(built, pose, hole.girder, F64(hole.notch) / 2.0)
  now.distance(xy(planned.x, 10.0)) - (10.0 - planned.y)
}

// The rope to spare in each tie, and then in each counterweight's rope.
pub fn slacks(built: Plan, pose: [F64]) -> List<F64> {
  var spare = built.ties.map(
    tie => -rope_paid_out(built, pose, tie.from) - rope_paid_out(built, pose, tie.to)
  )
  for index, bucket in counterweights(built) {
    risen = pose[hung_girders(built).size + index]
    spare.push(risen - rope_paid_out(built, pose, bucket.hook.hole))
  }

  spare
}

// The room between a body and a solid thing, which is a girder if `other` is given and is otherwise
// fixed. It's in meters, or in radians at a pivot's stop, and negative where one has sunk in.
pub data Clearance { body: Size, other: Size? = none, room: F64, is_end: Bool = false }

// There's one for each pair of solid things. Each of a block's corners also counts as a thing, and
// so does each of a girder's ends, since two girders can meet in two places.
pub fn clearances(built: Plan, pose: [F64]) -> List<Clearance> {
  girders = hung_girders(built)
  var found = List<Clearance>()
  for body, girder in girders {
    hanger = built.site.hangers[(built.mounts[girder] else panic("it's in the yard")).hanger]
    var rooms: List<F64> = match hanger.travel {
      :pivot => [0.66 + pose[body], 0.66 - pose[body]]
      :hoist(low, high) => [hanger.at.y + pose[body] - low, high - hanger.at.y - pose[body]]
    }

    axis = girder_line(built, pose, girder)
    rooms.push(min(axis.from.y, axis.to.y) - 0.1)
    for block in built.site.blocks {
      rooms.push(distance_to_block(axis, block.bounds) - 0.1)
      for corner in block.bounds.corners() {
        rooms.push(axis.nearest_to(corner).distance(corner) - 0.1)
      }
    }

    for room in rooms { found.push(Clearance { body, room }) }
    for other, number in girders[..body] {
      other_axis = girder_line(built, pose, number)
      found.push(Clearance { body, other, room: distance_between(axis, other_axis) - 0.2 })
      for (own, facing) in [(axis, other_axis), (other_axis, axis)] {
        for end in [own.from, own.to] {
          room = facing.nearest_to(end).distance(end) - 0.2
          found.push(Clearance { body, other, room, is_end: true })
        }
      }
    }
  }

  // A counterweight's handle starts 3 m up, and goes from 0.85 m to 9.5 m.
  for body in girders.size..pose.size {
    for room in [3.0 + pose[body] - 0.85, 9.5 - 3.0 - pose[body]] {
      found.push(Clearance { body, room })
    }
  }

  found
}

fn distance_to_block(axis: Segment, block: Rectangle) -> F64 {
  if block.has(axis.from) { return 0.0 }
  corners = block.corners()
  var least = F64.infinity()
  for index, from in corners {
    least = min(least, distance_between(axis, Segment { from, to: corners[(index + 1) % 4] }))
  }

  least
}

fn distance_between(first: Segment, second: Segment) -> F64 {
  if straddles(first, second) and straddles(second, first) { return 0.0 }
  min(distance_from_ends(first, second), distance_from_ends(second, first))
}

// Whether a segment's ends are well to either side of the line through another.
fn straddles(segment: Segment, line: Segment) -> Bool {
  along = line.to - line.from
  along.cross(segment.from - line.from) * along.cross(segment.to - line.from) < -1e-12
}

fn distance_from_ends(segment: Segment, other: Segment) -> F64 {
  (from, to) = (segment.from, segment.to)
  min(other.nearest_to(from).distance(from), other.nearest_to(to).distance(to))
}
