// The moving parts that a plan describes. Each body moves in just one way, so one number gives its
// position: an angle in radians if it turns, and otherwise the meters that it has risen.
import ./building { girder_radius, hole_spacing, jib_height }
import ./plan { Bucket, Column, Hole, Mount, Plan }
import ./vector { Rectangle, Segment, Vector, heading, xy }

pub const brick_kg = 10
pub const bucket_kg = 5
pub const girder_kg_per_meter = 10

// A pivot has a stop that a girder meets at this angle. It's 38 degrees, too steep to walk on.
pub const widest_swing = 0.66

// A counterweight starts at the first height, and can go from the ground to its pulley.
pub const counterweight_height = 3.0
const grounded_height = 0.85
const topmost_height = jib_height - 0.5

// The bearings and runners are greasy, and resist in proportion to speed.
const pivot_friction = 1500.0
const hoist_friction = 350.0
const pulley_friction = 20.0

const ground = Rectangle { left: -10.0, right: 30.0, bottom: -1.0, top: 0.0 }

pub data Body { origin: Vector, turns: Bool, low: F64, high: F64, friction: F64, spin_inertia: F64 }

// A point on a body, `offset` meters to the right of its origin when it's level.
pub data Point { body: Size, offset: F64 }
pub data Weight { point: Point, kg: F64 }

// `number` is the girder's index in the plan, and `left` and `right` are its ends' offsets.
pub data Girder { number: Size, left: F64, right: F64 }

pub data RopeEnd { point: Point, pulley: Vector }

// `length` leaves out the stretch between the two pulleys, which never changes.
pub data Rope { ends: List<RopeEnd>, length: F64 }

// The girders are the first bodies, in the same order, and the counterweights follow them.
pub type Rig {
  pub readonly bodies: List<Body> = [],
  pub readonly girders: List<Girder> = [],
  pub readonly buckets: List<Point> = [],
  pub readonly weights: List<Weight> = [],
  pub readonly ropes: List<Rope> = [],
  pub readonly blocks: List<Rectangle>,
}

pub fn Rig.new(built: Plan) -> Rig {
  var rig = Rig { blocks: built.site.blocks.map(block => block.bounds) + [ground] }
  for number, mount in built.mounts {
    if mount is some(it) { rig.add_girder(built, number, it) }
  }

  for tie in built.ties { rig.add_rope(rig.point_of(tie.from), rig.point_of(tie.to)) }
  for bucket in built.buckets { rig.add_bucket(bucket) }
  rig
}

fn Rig.add_girder(edit self, built: Plan, number: Size, mount: Mount) {
  hanger = built.site.hangers[mount.hanger]
  length = F64(built.site.supplies.girders[number])
  left = -F64(mount.notch) * hole_spacing
  kg = length * F64(girder_kg_per_meter)

  @weights.push(Weight { point: Point { body: @bodies.size, offset: left + length / 2.0 }, kg })
  @girders.push(Girder { number, left, right: left + length })
  @bodies.push(match hanger.travel {
    :pivot => turning_body(hanger.at, kg * length * length / 12.0)
    :hoist(low, high) => sliding_body(hanger.at, low, high, hoist_friction)
  })
}

fn turning_body(origin: Vector, spin_inertia: F64) -> Body {
  (low, high) = (-widest_swing, widest_swing)
  Body { origin, turns: true, low, high, friction: pivot_friction, spin_inertia }
}

fn sliding_body(origin: Vector, lowest: F64, highest: F64, friction: F64) -> Body {
  (low, high) = (lowest - origin.y, highest - origin.y)
  Body { origin, turns: false, low, high, friction, spin_inertia: 0.0 }
}

fn Rig.add_bucket(edit self, bucket: Bucket) {
  var point = @point_of(bucket.hook.hole)
  if bucket.hook.column is some(column) {
    origin = counterweight_place(column)
    @bodies.push(sliding_body(origin, grounded_height, topmost_height, pulley_friction))
    handle = Point { body: @bodies.size - 1, offset: 0.0 }
    @add_rope(point, handle)
    point = handle
  }

  @buckets.push(point)
  @weights.push(Weight { point, kg: F64(bucket_weight(bucket.bricks)) })
}

pub fn bucket_weight(bricks: Size) -> Int { bucket_kg + bricks * brick_kg }

pub fn counterweight_place(column: Column) -> Vector {
  xy(F64(column) * hole_spacing, counterweight_height)
}

// A rope is tied so that it's just taut while everything is level.
fn Rig.add_rope(edit self, from: Point, to: Point) {
  var rope = Rope { ends: [], length: 0.0 }
  for point in [from, to] {
    place = @bodies[point.body].place(0.0, point.offset)
    rope.ends.push(RopeEnd { point, pulley: xy(place.x, jib_height) })
    rope.length += jib_height - place.y
  }

  @ropes.push(rope)
}

fn Rig.point_of(self, hole: Hole) -> Point {
  body = @girders.find_where(it => it.number == hole.girder) else panic("the girder isn't hung")
  Point { body, offset: @girders[body].left + F64(hole.notch) * hole_spacing }
}

// The positions at which the plan has everything.
pub fn Rig.level_pose(self) -> List<F64> { List.filled(@bodies.size, 0.0) }

pub fn Body.place(self, position: F64, offset: F64) -> Vector {
  @origin + if @turns { heading(position) * offset } else { xy(offset, position) }
}

// How strongly a force of 1 at `place` drives this body. That's also how fast `place` moves along
// the force as the body moves.
pub fn Body.leverage(self, place: Vector, force: Vector) -> F64 {
  if @turns { (place - @origin).cross(force) } else { force.y }
}

pub fn Rig.place(self, pose: [F64], point: Point) -> Vector {
  @bodies[point.body].place(pose[point.body], point.offset)
}

// The line through a girder's holes.
pub fn Rig.axis(self, pose: [F64], body: Size) -> Segment {
  Segment {
    from: @place(pose, Point { body, offset: @girders[body].left }),
    to: @place(pose, Point { body, offset: @girders[body].right }),
  }
}

pub fn Rig.top(self, pose: [F64], body: Size) -> Segment {
  axis = @axis(pose, body)
  along = (axis.to - axis.from).unit()
  up = xy(-along.y, along.x) * girder_radius
  Segment { from: axis.from + up, to: axis.to + up }
}

// How much rope is to spare. It's 0 while the rope is taut.
pub fn Rig.slack(self, pose: [F64], rope: Rope) -> F64 {
  rope.length - rope.ends.sum(end => @place(pose, end.point).distance(end.pulley))
}
