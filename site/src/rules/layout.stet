// Where the things that the player can grab are.
import ./building { site_width }
import ./plan { Hole, Hook, Plan }
import ./rig { Rig, counterweight_place }
import ./vector { Segment, Vector, centered, xy }

// The yard is the strip of ground below the site, where the spare parts lie.
pub const yard_buckets = Vector { x: 11.3, y: -0.65 }
pub const yard_ropes = Vector { x: 14.3, y: -0.65 }
pub const yard_bricks = Vector { x: 17.6, y: -0.65 }

// Where each of some spare buckets or ropes lies.
pub fn side_by_side(middle: Vector, count: Size) -> List<Vector> {
  List.filled_by(count, i => middle + xy((F64(i) - F64(count - 1) / 2.0) * 0.8, 0.0))
}

pub fn is_in_yard(point: Vector) -> Bool { point.y < 0.0 }

// A bucket's middle is this far from where it hangs, and its buttons are this far from its middle.
pub const bucket_drop = Vector { x: 0.0, y: -0.58 }
pub const button_offset = Vector { x: 0.68, y: 0.0 }
pub const button_radius = 0.23

// A bucket and its two buttons have this much room to themselves.
const bucket_room = Vector { x: 2.0, y: 0.9 }
const bucket_height = 0.85

pub fn girder_axis(built: Plan, girder: Size) -> Segment {
  supplied = built.site.supplies.girders
  row = F64(girder) - F64(supplied.size - 1) / 2.0
  spacing = if supplied.size > 3 { 0.36 } else { 0.48 }
  from = built.place_of(Hole { girder, notch: 0 }) else xy(1.2, -0.8 - row * spacing)
  Segment { from, to: from + xy(F64(supplied[girder]), 0.0) }
}

pub fn hole_place(built: Plan, hole: Hole) -> Vector {
  built.place_of(hole) else panic("the girder isn't hung")
}

// The hole that a bucket hangs from, or the end of a counterweight's rope.
fn hook_place(built: Plan, hook: Hook) -> Vector {
  counterweight_place(hook.column else return hole_place(built, hook.hole))
}

// A bucket that would crowd an earlier one hangs below it, on a line. If that would put it in the
// ground, its line leads aside. These go from each hook to its bucket. They're only for the eye,
// since a weight pulls the same wherever it's drawn.
pub fn bucket_lines(built: Plan) -> List<Vector> {
  var lines = List<Vector>(), tops = List<Vector>()
  for bucket in built.buckets {
    hook = hook_place(built, bucket.hook)
    var top = below_others(hook, tops)
    for step in [1.0, -1.0, 2.0, -2.0, 3.0, -3.0, 4.0, -4.0] {
      if top.y >= bucket_height { break }
      aside = hook + xy(step * bucket_room.x, 0.0)
      if 1.0 <= aside.x <= site_width - 1.0 { top = below_others(aside, tops) }
    }

    lines.push(top - hook)
    tops.push(top)
  }

  lines
}

fn below_others(wanted: Vector, others: [Vector]) -> Vector {
  var top = wanted
  for other in others.sorted_by(it => -it.y) {
    if centered(top, bucket_room).overlaps(centered(other, bucket_room)) {
      top.y = other.y - bucket_room.y
    }
  }

  top
}

pub fn bucket_middle(built: Plan, hook: Hook) -> Vector {
  index = built.buckets.find_where(it => it.hook == hook) else panic("no bucket hangs there")
  hook_place(built, hook) + bucket_lines(built)[index] + bucket_drop
}

// Where the top of each bucket's handle is in a pose.
pub fn bucket_tops(built: Plan, rig: Rig, pose: [F64]) -> List<Vector> {
  lines = bucket_lines(built)
  List.filled_by(lines.size, index => {
    point = rig.buckets[index]

    // A counterweight's line shortens as it sinks, so that it's seen to land just when it does.
    is_counterweight = built.buckets[index].hook.column is not none
    sunk = if is_counterweight {
      max(pose[point.body] / rig.bodies[point.body].low, 0.0)
    } else {
      0.0
    }

    rig.place(pose, point) + xy(lines[index].x, lines[index].y * (1.0 - sunk))
  })
}
