// Where things are on a site, worked out from the plan alone. It shares nothing with rig.stet or
// limits.stet, so that tests can hold them to it.
import ./plan { Plan }
import ./vector { Segment, Vector, xy }

// The numbers of the girders that are hung. A pose begins with their positions, in this order.
pub fn hung_girders(built: Plan) -> List<Size> {
  List.filled_by(built.mounts.size, girder => Size(girder)).filter(girder => built.mounts[girder] is not none)
}

// The point of a girder that's `along` meters from its left end, and `above` its line of holes.
pub fn girder_point(built: Plan, pose: [F64], girder: Size, along: F64, above: F64 = 0.0) -> Vector {
  mount = built.mounts[girder] else panic("it's in the yard")
  position = pose[built.mounts[..girder].count(other => other is not none)]
  hanger = built.site.hangers[mount.hanger]
  out = along - F64(mount.notch) / 2.0
  if hanger.travel != :pivot { return hanger.at + xy(out, position + above) }
  (cos, sin) = (position.cos(), position.sin())
  hanger.at + xy(out * cos - above * sin, out * sin + above * cos)
}

pub fn girder_line(built: Plan, pose: [F64], girder: Size, above: F64 = 0.0) -> Segment {
  Segment {
    from: girder_point(built, pose, girder, 0.0, above: above),
    to: girder_point(built, pose, girder, F64(built.site.supplies.girders[girder]), above: above),
  }
}

// The tops of the decks, and then of the girders.
pub fn tops(built: Plan, pose: [F64]) -> List<Segment> {
  decks = built.site.blocks.filter(block => block.material == :deck).map(block => block.bounds)
  decks.map(it => Segment { from: xy(it.left, it.top), to: xy(it.right, it.top) })
    + hung_girders(built).map(girder => girder_line(built, pose, girder, above: 0.1))
}
