// The sleepwalker's rules as README.md gives them, for claims to name. None of this is ever run.
// The numbers are written out, and not shared with walker.stet, so a slip there can't change both.
import ./surface { Foothold, Spot, Surface, Wall }
import ./walker { Crossing, Facing, Misstep, Walker }

// How far `to` is ahead of `from`, in millimeters. It's negative if it's behind.
pub spec fn lead(from: Int, to: Int, facing: Facing) -> Int {
  if facing == :right { to - from } else { from - to }
}

pub spec fn keeps_pace(before: Walker, after: Walker) -> Bool {
  lead(before.x, after.x, after.facing) == 20
}

// His hands are 1.2 m above his foot, and reach 0.6 m ahead of it.
pub spec fn feels_wall(foot: Spot, facing: Facing, walls: [Wall]) -> Bool {
  any wall in walls {
    wall.bottom <= foot.y + 1200 <= wall.top
      and 0 <= lead(foot.x, if facing == :right { wall.left } else { wall.right }, facing) <= 600
  }
}

pub spec fn turns_just_at_walls(before: Walker, after: Walker, foot: Spot, walls: [Wall]) -> Bool {
  (after.facing != before.facing) == feels_wall(foot, before.facing, walls)
}

pub spec fn gap_squared(foot: Spot, x: Int, y: Int) -> Int {
  (x - foot.x) * (x - foot.x) + (y - foot.y) * (y - foot.y)
}

pub spec fn can_reach(foot: Spot, x: Int, y: Int) -> Bool { gap_squared(foot, x, y) <= 700 * 700 }

pub spec fn is_too_steep(surface: Surface) -> Bool {
  5 * (surface.right.y - surface.left.y).abs() > 3 * (surface.right.x - surface.left.x)
}

pub spec fn can_stand(surface: Surface, x: Int) -> Bool {
  surface.left.x <= x <= surface.right.x and not is_too_steep(surface)
}

// The height of the straight line between a surface's ends, or beyond them, of the nearer end.
pub spec fn height(surface: Surface, x: Int) -> Int {
  (left, right) = (surface.left, surface.right)
  if x <= left.x { return left.y }
  if x >= right.x { return right.y }
  left.y + (right.y - left.y) * (x - left.x) / (right.x - left.x)
}

// It's a place to stand on the surface that it names, and not a point in the air.
pub spec fn is_real(foothold: Foothold, surfaces: [Surface]) -> Bool {
  foothold.surface < surfaces.size
    and can_stand(surfaces[foothold.surface], foothold.spot.x)
    and foothold.spot.y == height(surfaces[foothold.surface], foothold.spot.x)
}

pub spec fn is_no_further(foothold: Foothold?, foot: Spot, x: Int, y: Int) -> Bool {
  foothold is some(it) and gap_squared(foot, it.spot.x, it.spot.y) <= gap_squared(foot, x, y)
}

// His foot is on the surface that he's on, or in mid-step, between the heights of the two.
pub spec fn is_underfoot(walker: Walker, foot: Spot, surfaces: [Surface]) -> Bool {
  match walker.footing {
    :on(surface) => surface < surfaces.size
      and foot.x == walker.x
      and foot.y == height(surfaces[surface], walker.x)
    :crossing(step) => step.from.surface < surfaces.size
      and step.to.surface < surfaces.size
      and foot.x == walker.x
      and {
        behind = height(surfaces[step.from.surface], walker.x)
        ahead = height(surfaces[step.to.surface], walker.x)
        min(behind, ahead) <= foot.y <= max(behind, ahead)
      }
    :fallen(misstep) => foot == misstep.from.spot
  }
}

// `foot` is where his foot was before the tick.
pub spec fn steps_fairly(before: Walker, after: Walker, foot: Spot, surfaces: [Surface]) -> Bool {
  match before.footing {
    :on(surface) => {
      from = Foothold { surface, spot: foot }
      match after.footing {
        // He walks on, or takes a step so short that it's over within the tick.
        :on(next) => next < surfaces.size
          and can_stand(surfaces[next], after.x)
          and (next == surface or can_reach(foot, after.x, height(surfaces[next], after.x)))
        :crossing(step) => is_fair_step(step, from, after.x, after.facing, surfaces)
          and step.to.spot.x != after.x
          and not can_stand(surfaces[surface], after.x)
        :fallen(misstep) => is_fair_fall(misstep, from, after.x, after.facing, surfaces)
      }
    }

    // He finishes a step that he has begun, or retraces it if a wall turns him.
    :crossing(step) => {
      goal = if after.facing == before.facing { step.to } else { step.from }
      start = if after.facing == before.facing { step.from } else { step.to }
      if lead(after.x, goal.spot.x, after.facing) > 0 {
        after.footing is :crossing(rest) and rest.from == start and rest.to == goal
      } else {
        after.footing == :on(goal.surface)
      }
    }

    :fallen(_) => after.footing == before.footing
  }
}

// A step goes from his foot to a real foothold that's within his stride, and at `x` or beyond.
pub spec fn is_fair_step(
  step: Crossing,
  from: Foothold,
  x: Int,
  facing: Facing,
  surfaces: [Surface],
) -> Bool {
  step.from == from
    and is_real(step.to, surfaces)
    and lead(x, step.to.spot.x, facing) >= 0
    and can_reach(from.spot, step.to.spot.x, step.to.spot.y)
}

// He falls only from a surface that won't bear him at `x`, with nothing in reach from there on. The
// misstep names his foot, and the nearest real foothold in the next 100 m, if there's any.
pub spec fn is_fair_fall(
  misstep: Misstep,
  from: Foothold,
  x: Int,
  facing: Facing,
  surfaces: [Surface],
) -> Bool {
  misstep.from == from
    and not can_stand(surfaces[from.surface], x)
    and misstep.has_slipped == is_too_steep(surfaces[from.surface])
    and (if misstep.nearest is some(nearest) {
      is_real(nearest, surfaces) and lead(x, nearest.spot.x, facing) >= 0
    })
    and every surface in surfaces {
      every other in surface.left.x..=surface.right.x {
        if can_stand(surface, other) and 0 <= lead(x, other, facing) <= 100_000 {
          is_no_further(misstep.nearest, from.spot, other, height(surface, other))
            and not can_reach(from.spot, other, height(surface, other))
        }
      }
    }
}
