// The names, figures and advice that the page shows.
import ./rules/building { Site, hole_spacing }
import ./rules/hand { Held }
import ./rules/night { Ending }
import ./rules/plan { Hole, Mount, Plan }

pub fn girder_letter(number: Size) -> Text { "{Char(u8('A' + number))}" }

fn along(notch: Size) -> Text { "{(F64(notch) * hole_spacing).to_fixed(1)} m" }

pub fn hole_name(hole: Hole) -> Text { "{girder_letter(hole.girder)} at {along(hole.notch)}" }

pub fn mount_name(site: Site, mount: Mount) -> Text {
  kind = if site.hangers[mount.hanger].travel == :pivot { "Pivot" } else { "Hoist" }
  number = if site.hangers.size > 1 { " {mount.hanger + 1}" } else { "" }
  "{kind}{number} at {along(mount.notch)}"
}

pub table holding_advice(held: Held) -> Str {
  :girder(_, _)          => "Put the girder on a pivot or a hoist. Slide it to choose the hole."
  :bucket(_)             => "Hang the bucket from a hole in a girder."
  :brick                 => "Drop the brick in a bucket."
  :coil                  => "Tie the rope to a hole in a girder."
  :rope_end(_, none)     => "Now tie it to another girder, or pick a spot in the open for a counterweight."
  :rope_end(_, some(_))  => "Tie this end to another hole, or drop it in the yard."
  :counterweight_knot(_) => "Tie this end to another hole, or drop it in the yard."
}

// Suggests the next kind of thing to do, without giving the puzzle away.
pub fn planning_advice(built: Plan) -> Str {
  if built.mounts.any(mount => mount is none) {
    return "Drag a girder up from the yard, and hang it on a pivot or a hoist."
  }

  has_rope_out = built.spare_ropes() < built.site.supplies.ropes
  if built.spare_ropes() > 0 and not has_rope_out {
    return "A dashed girder shows where it will come to rest. Try the rope from the yard."
  }

  if built.buckets.is_empty() and not has_rope_out {
    return "A dashed girder shows where it will come to rest. A bucket can change that."
  }

  if built.buckets.any(bucket => bucket.bricks == 0) and built.bricks_used() == 0 {
    return "Press + beside a bucket to put a brick in it."
  }

  "When you're ready, let him walk. There's a net."
}

pub table headline(ending: Ending) -> Str {
  :in_bed      => "Safe in bed"
  :in_net(_)   => "Into the net"
  :alarm_clock => "The alarm clock rang"
}
