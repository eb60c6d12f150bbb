// The sleepwalker's rules: he keeps a steady pace, steps across only within his stride, and turns
// around only at a wall. Lengths are in millimeters.
import ./conduct {
  can_reach, can_stand, is_fair_fall, is_fair_step, is_real, is_underfoot, keeps_pace, lead,
  steps_fairly, turns_just_at_walls,
}
import ./surface { Foothold, Spot, Surface, Wall, nearest_foothold }

pub const ticks_per_second = 60

// This is how far he goes in each tick, which makes 1.2 meters a second.
pub const pace = 20
pub const stride = 700

// He walks with his arms out, so he meets a wall this far ahead, at about this height.
const arm_length = 600
const arm_height = 1200

// No site is as wide as this, so he can fall short of anything on it.
const horizon = 100_000

pub table Facing | sign: Int {
  left           | -1
  right          | 1
}

pub fn is_within_stride(from: Spot, to: Spot) -> Bool {
  from.distance_squared(to) <= stride * stride
}

// A step from one surface to another. There's no way to write down one that's too long.
pub type Crossing { pub readonly from: Foothold, pub readonly to: Foothold }
  claim can_reach(@from.spot, @to.spot.x, @to.spot.y)

// The step that found nothing. `nearest` is the closest thing ahead that he could have stood on.
pub type Misstep {
  pub readonly from: Foothold,
  pub readonly nearest: Foothold?,
  pub readonly has_slipped: Bool,
}
  claim if @nearest is some(nearest) { not can_reach(@from.spot, nearest.spot.x, nearest.spot.y) }

pub type Footing = on(surface: Size) | crossing(Crossing) | fallen(Misstep)

pub type Walker { pub readonly x: Int, pub readonly facing: Facing, pub readonly footing: Footing }
  // In mid-step he's between the step's two ends, so he never goes further than that through the
  // air.
  claim if @footing is :crossing(step) {
    lead(step.from.spot.x, @x, @facing) >= 0 and lead(@x, step.to.spot.x, @facing) >= 0
  }

pub fn Walker.new(x: Int, facing: Facing, surface: Size) -> Walker {
  Walker { x, facing, footing: :on(surface) }
}

// Where his feet are, now that the surfaces have moved.
pub fn Walker.foot(self, surfaces: [Surface]) -> Spot {
  claim is_underfoot(self, result, surfaces)

  match @footing {
    :on(surface) => surfaces[surface].spot_at(@x)
    :crossing(step) => {
      behind = surfaces[step.from.surface].height_at(@x)
      ahead = surfaces[step.to.surface].height_at(@x)
      Spot { x: @x, y: behind + (ahead - behind) * step.percent_done(@x) / 100 }
    }
    :fallen(misstep) => misstep.from.spot
  }
}

pub fn Crossing.percent_done(self, x: Int) -> Int {
  length = @to.spot.x - @from.spot.x
  if length == 0 { 100 } else { (100 * (x - @from.spot.x) / length).clamp(0, 100) }
}

pub fn is_at_wall(foot: Spot, facing: Facing, walls: [Wall]) -> Bool {
  walls.any(wall => {
    distance = if facing == :right { wall.left - foot.x } else { foot.x - wall.right }
    0 <= distance <= arm_length and wall.bottom <= foot.y + arm_height <= wall.top
  })
}

// Moves him on by one tick.
pub fn Walker.advance(edit self, surfaces: [Surface], walls: [Wall]) {
  spec foot_before = (old self).foot(surfaces)
  claim keeps_pace(old self, self)
  claim turns_just_at_walls(old self, self, foot_before, walls)
  claim steps_fairly(old self, self, foot_before, surfaces)

  foot = @foot(surfaces)
  if is_at_wall(foot, @facing, walls) { @turn_around() }
  @x += @facing.sign * pace

  if @footing is :on(surface) {
    @footing = next_footing(surfaces, Foothold { surface, spot: foot }, @x, @facing)
  }

  if @footing is :crossing(step) and (@x - step.to.spot.x) * @facing.sign >= 0 {
    @footing = :on(step.to.surface)
  }
}

fn Walker.turn_around(edit self) {
  @facing = if @facing == :right { :left } else { :right }
  if @footing is :crossing(step) {
    @footing = :crossing(Crossing { from: step.to, to: step.from })
  }
}

// Decides what will be under him at `next_x`.
fn next_footing(surfaces: [Surface], from: Foothold, next_x: Int, facing: Facing) -> Footing {
  claim match result {
    :on(surface) => surface == from.surface and can_stand(surfaces[surface], next_x)
    :crossing(step) => is_fair_step(step, from, next_x, facing, surfaces)
      and (step.to.spot.x == next_x or not can_stand(surfaces[from.surface], next_x))
    :fallen(misstep) => is_fair_fall(misstep, from, next_x, facing, surfaces)
  }

  underfoot = surfaces[from.surface]
  if underfoot.bears(next_x) {
    to = step_up(surfaces, from, next_x) else return :on(from.surface)
    return :crossing(Crossing { from, to })
  }

  // Between two walls he may cross a gap thousands of times, so he looks further only if he must.
  var nearest = foothold_ahead(surfaces, from.spot, next_x, facing, stride)
  if not (nearest is some(it) and is_within_stride(from.spot, it.spot)) {
    nearest = foothold_ahead(surfaces, from.spot, next_x, facing, horizon)
  }

  if nearest is some(to) and is_within_stride(from.spot, to.spot) {
    return :crossing(Crossing { from, to })
  }

  :fallen(Misstep { from, nearest, has_slipped: not underfoot.is_walkable() })
}

fn foothold_ahead(
  surfaces: [Surface],
  foot: Spot,
  x: Int,
  facing: Facing,
  reach: Int,
) -> Foothold? {
  (low, high) = if facing == :right { (x, x + reach) } else { (x - reach, x) }
  nearest_foothold(surfaces, foot, low, high)
}

// Where one surface lies over another, he takes the upper one if he can reach it.
fn step_up(surfaces: [Surface], from: Foothold, next_x: Int) -> Foothold? {
  claim if result is some(to) {
    is_real(to, surfaces) and to.spot.x == next_x and can_reach(from.spot, next_x, to.spot.y)
  }

  own_height = surfaces[from.surface].height_at(next_x)
  for index, surface in surfaces {
    spot = surface.spot_at(next_x)
    if surface.bears(next_x) and spot.y > own_height and is_within_stride(from.spot, spot) {
      return Foothold { surface: index, spot }
    }
  }

  none
}
