// Everything but gravity that can act on a body: a rope, a contact, or the end of its travel. Each
// is a gap that mustn't close past zero, and each can act in only one direction.
import ./building { girder_radius }
import ./rig { Rig, Rope }
import ./vector { Vector }

// Nothing moves this far in a tick, so a wider gap needs no watching.
const watched_gap = 0.3

// Where a constraint acts on a body. `leverage` is how fast the gap opens as the body's position
// grows.
pub data Lever { body: Size, leverage: F64 }
pub data Constraint { gap: F64, levers: List<Lever> }

// A corner that touches a girder right at its pivot has next to no leverage. To back out of it by a
// hair would throw the far end by centimeters.
pub fn Constraint.is_grazing(self) -> Bool {
  @gap > -0.001 and @gap < 0.0 and @levers.all(it => it.leverage.abs() < 0.01)
}

// The first constraints are the ropes, in order.
pub fn find_constraints(rig: Rig, pose: [F64]) -> List<Constraint> {
  var constraints = rig.ropes.map(rope => rope_constraint(rig, pose, rope))
  for body in 0..rig.bodies.size { add_end_stops(edit constraints, rig, pose, body) }
  for body in 0..rig.girders.size {
    add_block_contacts(edit constraints, rig, pose, body)
    for other in 0..rig.girders.size {
      if other != body {
        add_girder_contacts(edit constraints, rig, pose, body, other)
      }
    }
  }

  constraints
}

fn rope_constraint(rig: Rig, pose: [F64], rope: Rope) -> Constraint {
  levers = rope.ends.map(end => {
    place = rig.place(pose, end.point)
    lever(rig, end.point.body, place, (end.pulley - place).unit())
  })

  Constraint { gap: rig.slack(pose, rope), levers }
}

fn lever(rig: Rig, body: Size, place: Vector, direction: Vector) -> Lever {
  Lever { body, leverage: rig.bodies[body].leverage(place, direction) }
}

fn add_end_stops(edit constraints: List<Constraint>, rig: Rig, pose: [F64], body: Size) {
  (below, above) = (pose[body] - rig.bodies[body].low, rig.bodies[body].high - pose[body])
  for (gap, leverage) in [(below, 1.0), (above, -1.0)] {
    if gap < watched_gap {
      constraints.push(Constraint { gap, levers: [Lever { body, leverage }] })
    }
  }
}

// A girder can meet a block with one of its round ends, or lie across one of the block's corners.
fn add_block_contacts(edit constraints: List<Constraint>, rig: Rig, pose: [F64], body: Size) {
  axis = rig.axis(pose, body)
  for block in rig.blocks {
    for end in [axis.from, axis.to] {
      add_contact(edit constraints, rig, body, end, block.nearest_to(end))
    }

    for corner in block.corners() {
      add_contact(edit constraints, rig, body, axis.nearest_to(corner), corner)
    }
  }
}

fn add_contact(
  edit constraints: List<Constraint>,
  rig: Rig,
  body: Size,
  own: Vector,
  fixed: Vector,
) {
  gap = own.distance(fixed) - girder_radius
  if gap < watched_gap {
    constraints.push(Constraint { gap, levers: [lever(rig, body, own, (own - fixed).unit())] })
  }
}

// These are the contacts of one girder's ends with any part of the other.
fn add_girder_contacts(
  edit constraints: List<Constraint>,
  rig: Rig,
  pose: [F64],
  body: Size,
  other: Size,
) {
  (axis, other_axis) = (rig.axis(pose, body), rig.axis(pose, other))
  for end in [axis.from, axis.to] {
    facing = other_axis.nearest_to(end)
    gap = end.distance(facing) - 2.0 * girder_radius
    if gap >= watched_gap { continue }
    apart = (end - facing).unit()
    constraints.push(Constraint {
      gap,
      levers: [lever(rig, body, end, apart), lever(rig, other, facing, -apart)],
    })
  }
}
