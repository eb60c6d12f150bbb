// Plays out one night from start to finish, and records it. The page only ever shows a recording,
// so a replay is exactly what happened.
import ./building { Site }
import ./machine { Balance, Machine }
import ./plan { Plan }
import ./rig { Point, Rig, Weight }
import ./surface { Spot, Surface, Wall }
import ./vector { Segment, Vector, xy }
import ./walker { Facing, Misstep, Walker, pace, stride, ticks_per_second }

pub const walker_kg = 70

// A rig that's still creeping after a minute is taken as it is.
const longest_settling = 60 * ticks_per_second

// He could pace between two walls forever, so the alarm clock goes off.
pub const longest_night = 90 * ticks_per_second

const aftermath_ticks = 150

pub data Frame {
  pose: List<F64>,
  balances: List<Balance>,
  tensions: List<F64>,
  foot: Vector,
  facing: Facing,
  slope: F64,
}

pub type Ending = in_bed | in_net(Misstep) | alarm_clock

// `settling` has the poses from when the girders are let go until they're still. Then he sets out,
// and `frames` has one frame for each tick. `aftermath` has the poses after the ending.
pub data Night {
  rig: Rig,
  settling: List<List<F64>>,
  frames: List<Frame>,
  ending: Ending,
  aftermath: List<List<F64>>,
}

pub fn Night.last_tick(self) -> Int { @frames.size - 1 }

// Lets the girders go, and returns the machine once it's still, with the poses on the way there.
pub fn settle(built: Plan) -> (Machine, List<List<F64>>) {
  var machine = Machine(Rig(built))
  var poses: List<List<F64>> = [machine.pose]
  var still_ticks = 0
  for _ in 0..longest_settling {
    machine.step([])
    poses.push(machine.pose)

    // A girder is also still for an instant as it lands, or at the top of a swing.
    still_ticks = if machine.is_still() { still_ticks + 1 } else { 0 }
    if still_ticks == 5 { break }
  }

  (machine, poses)
}

pub fn play_night(built: Plan) -> Night {
  (settled, settling) = settle(built)
  var walk = Walk(built.site, settled)
  var frames: List<Frame> = [walk.frame()]
  var ending = Ending.alarm_clock
  for _ in 0..longest_night {
    if walk.advance() is some(reached) {
      ending = reached
      break
    }

    frames.push(walk.frame())
  }

  var aftermath: List<List<F64>> = [walk.machine.pose]
  for _ in 0..aftermath_ticks {
    walk.machine.step(walk.loads())
    aftermath.push(walk.machine.pose)
  }

  Night { rig: walk.machine.rig, settling, frames, ending, aftermath }
}

// The decks are the first surfaces, and the girders follow them.
type Walk {
  machine: Machine,
  walker: Walker,
  surfaces: List<Surface>,
  deck_count: Size,
  walls: List<Wall>,
  bed_deck: Size,
  bed_x: Int,
}

fn Walk.new(site: Site, take machine: Machine) -> Walk {
  decks = site.blocks_of(:deck)
    .map(it => surface_along(Segment { from: xy(it.left, it.top), to: xy(it.right, it.top) }))
  walls = site.blocks_of(:wall).map(it => Wall {
    left: millimeters(it.left),
    right: millimeters(it.right),
    bottom: millimeters(it.bottom),
    top: millimeters(it.top),
  })

  var walk = Walk {
    machine,
    walker: Walker(millimeters(site.door.x), :right, site.door.deck),
    deck_count: decks.size,
    surfaces: decks,
    walls,
    bed_deck: site.bed.deck,
    bed_x: millimeters(site.bed.x),
  }

  walk.find_girders()
  walk
}

fn Walk.find_girders(edit self) {
  @surfaces.truncate(@deck_count)
  for body in 0..@machine.rig.girders.size {
    @surfaces.push(surface_along(@machine.rig.top(@machine.pose, body)))
  }
}

// He takes his step, and then the girders answer to it. A misstep ends the night before they do, so
// the last frame shows the very gap that he met.
fn Walk.advance(edit self) -> Ending? {
  if @walker.footing == :on(@bed_deck) and (@walker.x - @bed_x).abs() <= pace { return :in_bed }
  @walker.advance(@surfaces, @walls)
  if @walker.footing is :fallen(misstep) { return :in_net(misstep) }
  @machine.step(@loads())
  @find_girders()
  none
}

// While he steps across, his weight passes from one foot to the other.
fn Walk.loads(self) -> List<Weight> {
  shares: List<(Size, Int)> = match @walker.footing {
    :on(surface) => [(surface, 100)]
    :crossing(step) => {
      done = step.percent_done(@walker.x)
      [(step.from.surface, 100 - done), (step.to.surface, done)]
    }
    :fallen(_) => []
  }

  shares.filter_map(((surface, percent)) => @load_on(surface, F64(walker_kg * percent) / 100.0))
}

// His weight acts on the point of the girder's axis that's straight under his foot.
fn Walk.load_on(self, surface: Size, kg: F64) -> Weight? {
  if surface < @deck_count { return none }
  body = surface - @deck_count
  x = meters(@walker.x.clamp(@surfaces[surface].left.x, @surfaces[surface].right.x))
  hung = @machine.rig.bodies[body]
  slant = if hung.turns { @machine.pose[body].cos() } else { 1.0 }
  Weight { point: Point { body, offset: (x - hung.origin.x) / slant }, kg }
}

fn Walk.frame(self) -> Frame {
  Frame {
    pose: @machine.pose,
    balances: @machine.balances,
    tensions: @machine.tensions,
    foot: place_of(@walker.foot(@surfaces)),
    facing: @walker.facing,
    slope: @slope(),
  }
}

fn Walk.slope(self) -> F64 {
  :on(surface) = @walker.footing else return 0.0
  (left, right) = (@surfaces[surface].left, @surfaces[surface].right)
  F64(right.y - left.y) / F64(right.x - left.x)
}

fn surface_along(top: Segment) -> Surface {
  Surface { left: spot_of(top.from), right: spot_of(top.to) }
}

fn spot_of(place: Vector) -> Spot { Spot { x: millimeters(place.x), y: millimeters(place.y) } }

fn millimeters(length: F64) -> Int {
  (length * 1000.0).round().to_int() else panic("not a length")
}

pub fn meters(length: Int) -> F64 { F64(length) / 1000.0 }
pub fn place_of(spot: Spot) -> Vector { xy(meters(spot.x), meters(spot.y)) }

// The gap at a misstep, or none if there was nothing ahead at all. It's rounded up, so that it
// never reads as if he could have made it.
pub fn gap_in_centimeters(misstep: Misstep) -> Int? {
  claim (result is none) == (misstep.nearest is none)
  claim if result is some(gap) and misstep.nearest is some(nearest) {
    spec squared = misstep.from.spot.distance_squared(nearest.spot)
    gap * 10 > stride and (gap - 1) * (gap - 1) * 100 < squared <= gap * gap * 100
  }

  squared = misstep.from.spot.distance_squared((try misstep.nearest).spot)
  var gap = stride / 10 + 1
  while gap * gap * 100 < squared { gap += 1 }
  gap
}
