// The sleepwalker's rules as README.md gives them, for claims to name. None of this is ever run.
// The numbers are written out, and not shared with walker.stet, so a slip there can't change both.
import ./surface { Spot, Wall }
import ./walker { Facing, Walker }

// How far `to` is ahead of `from`, in millimeters. It's negative if it's behind.
pub spec fn lead(from: Int, to: Int, facing: Facing) -> Int {
  if facing == :right { to - from } else { from - to }
}

pub spec fn keeps_pace(before: Walker, after: Walker) -> Bool {
  lead(before.x, after.x, after.facing) == 20
}

// His hands are 1.2 m above his foot, and reach 0.6 m ahead of it.
pub spec fn feels_wall(foot: Spot, facing: Facing, walls: [Wall]) -> Bool {
  any wall in walls {
    wall.bottom <= foot.y + 1200 <= wall.top
      and 0 <= lead(foot.x, if facing == :right { wall.left } else { wall.right }, facing) <= 600
  }
}

pub spec fn turns_just_at_walls(before: Walker, after: Walker, foot: Spot, walls: [Wall]) -> Bool {
  (after.facing != before.facing) == feels_wall(foot, before.facing, walls)
}
