// Plays out one night from start to finish, and records it. The page only ever shows a recording,
// so a replay is exactly what happened.
import ./building { Site }
import ./conduct { gap_squared, is_underfoot, keeps_pace, steps_fairly, turns_just_at_walls }
import ./machine { Balance, Machine }
import ./plan { Plan }
import ./rig { Point, Rig, Weight }
import ./surface { Spot, Surface, Wall }
import ./units { meters_to_mm, mm_to_meters }
import ./vector { Segment, Vector, xy }
import ./walker { Facing, Misstep, Walker, pace, stride, ticks_per_second }

pub const walker_kg = 70

// A rig that's still creeping after a minute is taken as it is.
const longest_settling = 60 * ticks_per_second

// He could pace between two walls forever, so the alarm clock goes off.
pub const longest_night = 90 * ticks_per_second

const aftermath_ticks = 150

pub data Frame {
  pose: List<F64>,
  balances: List<Balance>,
  tensions: List<F64>,
  walker: Walker,
  foot: Spot,
  slope: F64,
}

pub type Ending = in_bed | in_net(Misstep) | alarm_clock

// `settling` has the poses from when the girders are let go until they're still. Then he sets out,
// and `frames` has one frame for each tick. `aftermath` has the poses after the ending.
pub data Night {
  rig: Rig,
  settling: List<List<F64>>,
  frames: List<Frame>,
  ending: Ending,
  aftermath: List<List<F64>>,
}

pub fn Night.last_tick(self) -> Int { @frames.size - 1 }

// The way that he faces as he comes to his bed, if he does.
pub fn Night.arrival(self) -> Facing? {
  if @ending == :in_bed { @frames[@last_tick()].walker.facing } else { none }
}

// Lets the girders go, and returns the machine once it's still, with the poses on the way there.
pub fn settle(built: Plan) -> (Machine, List<List<F64>>) {
  claim identical(result.0.rig, Rig(built))

  var machine = Machine(Rig(built))
  var poses: List<List<F64>> = [machine.pose]
  var still_ticks = 0
  for _ in 0..longest_settling {
    machine.step([])
    poses.push(machine.pose)

    // A girder is also still for an instant as it lands, or at the top of a swing.
    still_ticks = if machine.is_still() { still_ticks + 1 } else { 0 }
    if still_ticks == 5 { break }
  }

  (machine, poses)
}

// To a proof, this is none if `surfaces_of` would panic. So a claim can say that it doesn't.
fn shown_surfaces(site: Site, rig: Rig, pose: [F64]) -> List<Surface>? {
  surfaces_of(site, rig, pose)
}

// The frame has him on his feet, on the site's floors and the girders as it shows them.
spec fn is_standing(site: Site, rig: Rig, frame: Frame) -> Bool {
  opaque

  frame.walker.footing is not :fallen(_)
    and shown_surfaces(site, rig, frame.pose) is some(surfaces)
    and is_underfoot(frame.walker, frame.foot, surfaces)
}

// He goes on from the frame by his rules, among those surfaces and the site's own walls.
spec fn follows(site: Site, rig: Rig, frame: Frame, next: Walker) -> Bool {
  opaque

  keeps_pace(frame.walker, next)
    and turns_just_at_walls(frame.walker, next, frame.foot, walls_of(site))
    and shown_surfaces(site, rig, frame.pose) is some(surfaces)
    and steps_fairly(frame.walker, next, frame.foot, surfaces)
}

spec fn is_at_door(site: Site, walker: Walker) -> Bool {
  walker.footing == :on(site.door.nth_floor)
    and walker.x == meters_to_mm(site.door.x)
    and walker.facing == :right
}

spec fn is_at_bed(site: Site, walker: Walker) -> Bool {
  walker.footing == :on(site.bed.nth_floor) and -20 <= walker.x - meters_to_mm(site.bed.x) <= 20
}

// He sets out from his door, keeps his rules in every tick, and never passes his bed.
spec fn is_fair_walk(site: Site, rig: Rig, frames: [Frame]) -> Bool {
  frames.size > 0
    and is_at_door(site, frames[0].walker)
    and (every frame in frames { is_standing(site, rig, frame) })
    and every tick in 1..frames.size {
      follows(site, rig, frames[tick - 1], frames[tick].walker)
        and not is_at_bed(site, frames[tick - 1].walker)
    }
}

pub fn play_night(built: Plan) -> Night {
  claim identical(result.rig, Rig(built))
  claim is_fair_walk(built.site, result.rig, result.frames)

  // The ending is what really came after the last frame.
  spec last = result.frames[result.frames.size - 1]
  claim match result.ending {
    :in_bed => is_at_bed(built.site, last.walker)
    :in_net(misstep) => any next: Walker {
      next.footing == :fallen(misstep) and follows(built.site, result.rig, last, next)
    }
    :alarm_clock => result.frames.size == 1 + 90 * 60
  }

  (settled, settling) = settle(built)
  var walk = Walk(built.site, settled)
  var frames: List<Frame> = [walk.frame()]
  var ending = Ending.alarm_clock
  for tick in 0..longest_night {
    invariant identical(walk.site, built.site) and ending == :alarm_clock
    invariant frames.size == tick + 1 and is_fair_walk(walk.site, walk.machine.rig, frames)
    invariant identical(frames[tick], walk.frame()) and frames[tick].walker == walk.walker

    if walk.advance() is some(reached) {
      // If he has fallen, this is the `next` that the ending's claim asks for.
      prove reached == :in_bed or follows(built.site, walk.machine.rig, frames[tick], walk.walker)
      ending = reached
      break
    }

    frames.push(walk.frame())
  }

  var aftermath: List<List<F64>> = [walk.machine.pose]
  for _ in 0..aftermath_ticks {
    walk.move_girders()
    aftermath.push(walk.machine.pose)
  }

  Night { rig: walk.machine.rig, settling, frames, ending, aftermath }
}

pub fn walls_of(site: Site) -> List<Wall> {
  site.blocks_of(:wall).map(it => Wall {
    left: meters_to_mm(it.left),
    right: meters_to_mm(it.right),
    bottom: meters_to_mm(it.bottom),
    top: meters_to_mm(it.top),
  })
}

// The floors are the first surfaces, and the girders follow them.
pub fn surfaces_of(site: Site, rig: Rig, pose: [F64]) -> List<Surface> {
  var surfaces = site.blocks_of(:floor)
    .map(it => surface_along(Segment { from: xy(it.left, it.top), to: xy(it.right, it.top) }))
  for body in 0..rig.girders.size { surfaces.push(surface_along(rig.top(pose, body))) }
  surfaces
}

type Walk {
  site: Site,
  machine: Machine,
  walker: Walker,
  surfaces: List<Surface>,
  walls: List<Wall>,
}
  claim @walls == walls_of(@site)
  claim shown_surfaces(@site, @machine.rig, @machine.pose) == some(@surfaces)
  claim every method {
    identical(@site, old @site) and identical(@machine.rig, old @machine.rig)
  }

fn Walk.new(take site: Site, take machine: Machine) -> Walk {
  claim identical(result.site, site) and identical(result.machine, machine)
  claim is_at_door(site, result.walker)

  Walk {
    walker: Walker(meters_to_mm(site.door.x), :right, site.door.nth_floor),
    surfaces: surfaces_of(site, machine.rig, machine.pose),
    walls: walls_of(site),
    site,
    machine,
  }
}

// He takes his step, and then the girders answer to it. A misstep ends the night before they do, so
// the last frame shows the very gap that he met.
fn Walk.advance(edit self) -> Ending? {
  claim (result == :in_bed) == is_at_bed(@site, old @walker)
  claim if result != :in_bed {
    follows(@site, @machine.rig, (old self).frame(), @walker) and match @walker.footing {
      :fallen(misstep) => result == :in_net(misstep)
      else => result is none
    }
  }

  if @walker.footing == :on(@site.bed.nth_floor)
      and (@walker.x - meters_to_mm(@site.bed.x)).abs() <= pace {
    return :in_bed
  }

  @walker.advance(@surfaces, @walls)
  if @walker.footing is :fallen(misstep) { return :in_net(misstep) }
  @move_girders()
  none
}

fn Walk.move_girders(edit self) {
  claim @walker == old @walker

  @machine.step(@loads())
  @surfaces = surfaces_of(@site, @machine.rig, @machine.pose)
}

// While he steps across, his weight passes from one foot to the other.
fn Walk.loads(self) -> List<Weight> {
  shares: List<(Size, Int)> = match @walker.footing {
    :on(surface) => [(surface, 100)]
    :crossing(step) => {
      done = step.percent_done(@walker.x)
      [(step.from.surface, 100 - done), (step.to.surface, done)]
    }
    :fallen(_) => []
  }

  shares.filter_map(((surface, percent)) => @load_on(surface, F64(walker_kg * percent) / 100.0))
}

// His weight acts on the point of the girder's axis that's straight under his foot.
fn Walk.load_on(self, surface: Size, kg: F64) -> Weight? {
  body = surface - (@surfaces.size - @machine.rig.girders.size)
  if body < 0 { return none }
  x = mm_to_meters(@walker.x.clamp(@surfaces[surface].left.x, @surfaces[surface].right.x))
  hung = @machine.rig.bodies[body]
  slant = if hung.turns { @machine.pose[body].cos() } else { 1.0 }
  Weight { point: Point { body, offset: (x - hung.origin.x) / slant }, kg }
}

fn Walk.frame(self) -> Frame {
  claim result.walker == @walker
  claim if @walker.footing is not :fallen(_) { is_standing(@site, @machine.rig, result) }

  Frame {
    pose: @machine.pose,
    balances: @machine.balances,
    tensions: @machine.tensions,
    walker: @walker,
    foot: @walker.foot(@surfaces),
    slope: @slope(),
  }
}

fn Walk.slope(self) -> F64 {
  :on(surface) = @walker.footing else return 0.0
  (left, right) = (@surfaces[surface].left, @surfaces[surface].right)
  F64(right.y - left.y) / F64(right.x - left.x)
}

fn surface_along(top: Segment) -> Surface {
  Surface { left: spot_of(top.from), right: spot_of(top.to) }
}

pub fn spot_of(place: Vector) -> Spot {
  Spot { x: meters_to_mm(place.x), y: meters_to_mm(place.y) }
}

pub fn place_of(spot: Spot) -> Vector { xy(mm_to_meters(spot.x), mm_to_meters(spot.y)) }

// The gap at a misstep, or none if there was nothing ahead at all. It's rounded up, so that it
// never reads as if he could have made it.
pub fn gap_in_centimeters(misstep: Misstep) -> Int? {
  claim (result is none) == (misstep.nearest is none)
  claim if result is some(gap) and misstep.nearest is some(nearest) {
    spec squared = gap_squared(misstep.from.spot, nearest.spot.x, nearest.spot.y)
    gap > 70 and (gap - 1) * (gap - 1) * 100 < squared <= gap * gap * 100
  }

  squared = misstep.from.spot.distance_squared((try misstep.nearest).spot)
  var gap = stride / 10 + 1
  while gap * gap * 100 < squared { gap += 1 }
  gap
}
