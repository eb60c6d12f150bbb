// Where the things that the player can grab are.
import ./plan { Hole, Hook, Plan }
import ./rig { Rig, counterweight_place }
import ./vector { Segment, Vector, centered, xy }

// The yard is the strip of ground below the site, where the spare parts lie.
pub const yard_buckets = Vector { x: 11.3, y: -0.65 }
pub const yard_ropes = Vector { x: 14.3, y: -0.65 }
pub const yard_bricks = Vector { x: 17.6, y: -0.65 }

pub fn is_in_yard(point: Vector) -> Bool { point.y < 0.0 }

// A bucket's middle is this far from where it hangs, and its buttons are this far from its middle.
pub const bucket_drop = Vector { x: 0.0, y: -0.58 }
pub const button_offset = Vector { x: 0.68, y: 0.0 }
pub const button_radius = 0.23

// A bucket and its two buttons have this much room to themselves.
const bucket_room = Vector { x: 2.0, y: 0.9 }

pub fn girder_axis(built: Plan, girder: Size) -> Segment {
  supplied = built.site.supplies.girders
  row = F64(girder) - F64(supplied.size - 1) / 2.0
  from = built.place_of(Hole { girder, notch: 0 }) else xy(1.2, -0.8 - row * 0.48)
  Segment { from, to: from + xy(F64(supplied[girder]), 0.0) }
}

pub fn hole_place(built: Plan, hole: Hole) -> Vector {
  built.place_of(hole) else panic("the girder isn't hung")
}

// The hole that a bucket hangs from, or the end of a counterweight's rope.
fn hook_place(built: Plan, hook: Hook) -> Vector {
  counterweight_place(hook.column else return hole_place(built, hook.hole))
}

// A bucket that would crowd an earlier one hangs below it, on a line. These are the lines' lengths.
// They're only for the eye, since a weight pulls the same however low it hangs.
pub fn bucket_lines(built: Plan) -> List<F64> {
  var lines = List<F64>(), tops = List<Vector>()
  for bucket in built.buckets {
    hook = hook_place(built, bucket.hook)
    var top = hook
    for other in tops.sorted_by(it => -it.y) {
      if centered(top, bucket_room).overlaps(centered(other, bucket_room)) {
        top.y = other.y - bucket_room.y
      }
    }

    lines.push(hook.y - top.y)
    tops.push(top)
  }

  lines
}

pub fn bucket_middle(built: Plan, hook: Hook) -> Vector {
  index = built.buckets.find_where(it => it.hook == hook) else panic("no bucket hangs there")
  hook_place(built, hook) - xy(0.0, bucket_lines(built)[index]) + bucket_drop
}

// Where the top of each bucket's handle is in a pose.
pub fn bucket_tops(built: Plan, rig: Rig, pose: [F64]) -> List<Vector> {
  lines = bucket_lines(built)
  List.filled_by(lines.size, index => {
    point = rig.buckets[index]

    // A counterweight's line shortens as it sinks, so that it's seen to land just when it does.
    is_counterweight = built.buckets[index].hook.column is not none
    sunk = if is_counterweight {
      max(pose[point.body] / rig.bodies[point.body].low, 0.0)
    } else {
      0.0
    }

    rig.place(pose, point) - xy(0.0, lines[index] * (1.0 - sunk))
  })
}
