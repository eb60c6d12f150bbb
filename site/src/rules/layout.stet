// Where the things that the player can grab are, while a plan is being made.
import ./plan { Hole, Hook, Plan }
import ./rig { counterweight_place }
import ./vector { Segment, Vector, xy }

// The yard is the strip of ground below the site, where the spare parts lie.
pub const yard_buckets = Vector { x: 11.3, y: -0.65 }
pub const yard_ropes = Vector { x: 14.3, y: -0.65 }
pub const yard_bricks = Vector { x: 17.6, y: -0.65 }

pub fn is_in_yard(point: Vector) -> Bool { point.y < 0.0 }

// A bucket's middle is this far from where it hangs, and its buttons are this far from its middle.
pub const bucket_drop = Vector { x: 0.0, y: -0.58 }
pub const button_offset = Vector { x: 0.68, y: 0.0 }
pub const button_radius = 0.23

pub fn girder_axis(built: Plan, girder: Size) -> Segment {
  supplied = built.site.supplies.girders
  row = F64(girder) - F64(supplied.size - 1) / 2.0
  from = built.place_of(Hole { girder, notch: 0 }) else xy(1.2, -0.8 - row * 0.48)
  Segment { from, to: from + xy(F64(supplied[girder]), 0.0) }
}

pub fn hole_place(built: Plan, hole: Hole) -> Vector {
  built.place_of(hole) else panic("the girder isn't hung")
}

pub fn bucket_middle(built: Plan, hook: Hook) -> Vector {
  column = hook.column else return hole_place(built, hook.hole) + bucket_drop
  counterweight_place(column) + bucket_drop
}
