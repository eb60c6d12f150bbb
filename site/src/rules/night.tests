import ./audit { Audit, Rider }
import ./blueprint { Delivery, Piece, starting_blueprint }
import ./building { Block, Landmark, Supplies, floor, hoist, pivot, prop, wall }
import ./change { Change, build, recipe }
import ./geometry { tops }
import ./levels { levels }
import ./plan { Hole, Hook, Mount, Tie }
import ./samples { drawn_plan, homemade_plan, new_site_with }

// A 4 m girder on this pivot makes a level bridge, if something holds its left end on the prop.
fn site(more: List<Block> = []) -> Site {
  Site {
    blocks: [floor(0.0, 5.0, 5.0), floor(9.5, 14.0, 5.0), prop(4.8, 5.5, 4.8)] + more,
    hangers: [pivot(7.25, 4.9)],
    supplies: Supplies { girders: [4], buckets: 1, bricks: 10 },
    door: Landmark { nth_floor: 0, x: 2.0 },
    bed: Landmark { nth_floor: 1, x: 12.0 },
  }
}

fn bridge(bricks: Int) -> Night {
  play_night(build(site(), [
    :hang(0, Mount { hanger: 0, notch: 4 }),
    :add_bucket(Hook { hole: Hole { girder: 0, notch: 0 } }),
    :fill(0, bricks),
  ]))
}

test "on a bare site, he walks off the edge and the gap is the whole width" {
  night = play_night(Plan(site()))
  :in_net(misstep) = night.ending else panic("he didn't fall")
  expect gap_in_centimeters(misstep) == 450
  expect night.last_tick() == 150 and night.frames[150].foot == Spot { x: 5000, y: 5000 }
}

test "a bridge that outweighs him never stirs, and he reaches his bed on time" {
  night = bridge(7)
  expect night.ending == :in_bed and night.last_tick() == 499
  expect night.frames.all(frame => frame.pose[0].abs() < 1e-6)
}

test "the balance follows his weight along the girder" {
  // The bucket's 75 kg is 2 m to the left. At tick 300 he's at 8 m, which is 0.75 m to the right.
  balance = bridge(7).frames[300].balances[0]
  expect balance.forward.is_near(150.0, 0.01) and balance.backward.is_near(52.5, 0.01)

  // At tick 156 he's 0.12 m into a step of 0.25 m, so 48% of him is on the left end.
  expect bridge(7).frames[156].balances[0].forward.is_near(150.0 + 0.48 * 140.0, 0.01)
}

test "without enough bricks, his own weight tips the bridge away from the far floor" {
  night = bridge(0)
  :in_net(misstep) = night.ending else panic("he didn't fall")
  last = night.frames[night.last_tick()]
  expect last.pose[0] < -0.2 and last.foot == misstep.from.spot
  expect misstep.nearest?.spot == Spot { x: 9500, y: 5000 }
}

test "he doesn't set out until even a slow girder has come to rest" {
  // An empty bucket beside the pivot takes most of a minute to tip the girder to its stop.
  night = play_night(
    build(Site { ..site(), blocks: [floor(0.0, 3.0, 5.0), floor(11.0, 14.0, 5.0)] }, [
      :hang(0, Mount { hanger: 0, notch: 4 }),
      :add_bucket(Hook { hole: Hole { girder: 0, notch: 3 } }),
    ])
  )
  expect night.frames[0].pose[0].is_near(0.66, 1e-6)
}

test "once the girders have settled, they stay where they are until he comes" (seed: u32) {
  (settled, poses) = settle(drawn_plan(seed))

  // A rig that's still creeping after a minute is taken as it is.
  if poses.size == 1 + 60 * 60 { return }
  var machine = copy settled
  for _ in 0..60 { machine.step([]) }
  for body, position in machine.pose { expect position.is_near(settled.pose[body], 0.002) }
}

test "between two walls he paces until the alarm clock rings" {
  night = play_night(Plan(site(more: [wall(0.0, 5.0, 7.0), wall(4.0, 5.0, 7.0)])))
  expect night.ending == :alarm_clock and night.last_tick() == 5400
}

test "he walks past a prop or a floor that's at the height of his hands" {
  block = each(prop(3.5, 4.0, 6.3), floor(3.5, 4.0, 6.3))
  expect play_night(Plan(site(more: [block]))).last_tick() == 150
}

// Goes by the site's own blocks, in meters. The hair allows for their rounding.
fn is_touching_wall(built: Plan, frame: Frame) -> Bool {
  (x, hands, hair) = (F64(frame.foot.x) / 1000.0, F64(frame.foot.y) / 1000.0 + 1.2, 1e-9)
  built.site.blocks.any(block => {
    it = block.bounds
    ahead = if frame.walker.facing == :right { it.left - x } else { x - it.right }
    block.material == :wall
      and -hair < ahead < 0.6 + hair
      and it.bottom - hair < hands < it.top + hair
  })
}

// Returns how many times he turned to the left, and to the right.
fn expect_steady_walk(built: Plan) -> (Int, Int) {
  night = play_night(built)
  expect place_of(night.frames[0].foot).distance(built.site.place_of(built.site.door)) < 1e-9

  var lefts = 0, rights = 0
  for tick in 1..night.frames.size {
    (before, after) = (night.frames[tick - 1], night.frames[tick])
    expect after.foot.x - before.foot.x == if after.walker.facing == :right { 20 } else { -20 }

    has_turned = after.walker.facing != before.walker.facing
    expect has_turned == is_touching_wall(built, before)
    if has_turned and after.walker.facing == :left { lefts += 1 }
    if has_turned and after.walker.facing == :right { rights += 1 }
  }

  (lefts, rights)
}

test "on any plan, he keeps his pace and turns just at the site's own walls" (seed: u32) {
  _ = expect_steady_walk(drawn_plan(seed))
}

test "the drawn plans do have him turn, each way" {
  turns = List.filled_by(40, seed => expect_steady_walk(drawn_plan(u32(seed))))
  expect turns.count(it => it.0 > 0) >= 4 and turns.count(it => it.1 > 0) >= 2
}

test "what he can stand on is just the tops of the floors and girders" (seed: u32, tilts: [i8; 3]) {
  built = drawn_plan(seed)
  pose = tilts.map(tilt => F64(tilt) / 200.0)
  surfaces = surfaces_of(built.site, Rig(built), pose)
  expect surfaces.size == tops(built, pose).size
  for index, top in tops(built, pose) {
    expect place_of(surfaces[index].left).distance(top.from) < 0.001
    expect place_of(surfaces[index].right).distance(top.to) < 0.001
  }
}

// His 70 kg is under his foot, and passes evenly from one surface to the next as he steps across.
fn riders(built: Plan, pose: [F64], walker: Walker) -> List<Rider> {
  shares: List<(Size, Int)> = match walker.footing {
    :on(surface) => [(surface, 100)]
    :crossing(step) => {
      percent = 100 * (walker.x - step.from.spot.x) / (step.to.spot.x - step.from.spot.x)
      [(step.from.surface, 100 - percent), (step.to.surface, percent)]
    }
    :fallen(_) => []
  }

  floors = built.site.blocks.count(block => block.material == :floor)
  shares.filter(share => share.0 >= floors).map(((surface, percent)) => {
    top = tops(built, pose)[surface]
    x = (F64(walker.x) / 1000.0).clamp(top.from.x, top.to.x)
    Rider { body: surface - floors, x, kg: 0.7 * F64(percent) }
  })
}

fn expect_recorded(machine: Machine, frame: Frame) {
  expect frame.pose == machine.pose
  expect frame.balances == machine.balances and frame.tensions == machine.tensions
}

// A recording has no speeds, so this plays the night again, and audits all that was recorded.
fn expect_no_motor(built: Plan, pinch: F64 = 0.0) {
  night = play_night(built)
  var machine = Machine(Rig(built))
  var audit = Audit(built, machine, pinch: pinch)
  expect night.settling[0].all(position => position == 0.0)
  for pose in night.settling[1..] {
    machine.step([])
    expect machine.pose == pose
    audit.expect_lawful(machine, [])
  }

  var walk = Walk(built.site, machine)
  expect_recorded(machine, night.frames[0])
  for tick in 1..night.frames.size {
    expect walk.advance() is none
    expect_recorded(walk.machine, night.frames[tick])
    audit.expect_lawful(walk.machine, riders(built, night.frames[tick - 1].pose, walk.walker))
  }

  if night.ending != :alarm_clock { expect walk.advance() == night.ending }
  expect night.aftermath[0] == night.frames[night.last_tick()].pose
  for tick in 1..night.aftermath.size {
    walk.move_girders()
    expect walk.machine.pose == night.aftermath[tick]
    audit.expect_lawful(walk.machine, riders(built, night.aftermath[tick - 1], walk.walker))
  }
}

test "nothing but gravity, ropes and contact moves the foreman's girders, all night" {
  expect_no_motor(levels[each(0..levels.size)].foremans_plan())
}

test "nothing but gravity, ropes and contact moves any plan's girders, all night" (seed: u32) {
  set_time_limit(120s)
  expect_no_motor(drawn_plan(seed))
}

test "an end that sweeps down a wall's face is checked by no more than the corner that it heads for" {
  // It passes 8 mm from the corner, which slows it for one tick.
  var walled = copy levels[4].site
  walled.blocks.push(wall(0.4, 4.6, 6.6))
  expect_no_motor(build(walled, [
    :hang(0, Mount { hanger: 0, notch: 12 }),
    :add_bucket(Hook { hole: Hole { girder: 0, notch: 10 } }),
    :fill(0, 2),
    :add_bucket(Hook { hole: Hole { girder: 0, notch: 8 } }),
    :fill(1, 5),
  ]))
}

test "a rope doesn't stretch while the girders coast uphill" {
  expect_no_motor(build(levels[7].site, [
    :hang(0, Mount { hanger: 0, notch: 2 }),
    :hang(2, Mount { hanger: 2, notch: 0 }),
    :add_bucket(Hook { hole: Hole { girder: 2, notch: 9 } }),
    :fill(0, 7),
    :add_bucket(Hook { hole: Hole { girder: 0, notch: 2 } }),
    :add_tie(Tie { from: Hole { girder: 2, notch: 7 }, to: Hole { girder: 0, notch: 11 } }),
  ]))
}

// The audit lets a taut rope excuse a force of any size, so this works out the size by hand.
test "two tied hoists move just as his weight drives them, even as he steps between them" {
  lifts = Site {
    ..site(),
    blocks: [floor(0.0, 5.0, 8.0), floor(18.0, 20.0, 1.0)],
    hangers: [hoist(7.25, 7.9, 1.0, 8.5), hoist(11.5, 1.7, 1.0, 8.5)],
    supplies: Supplies { girders: [4, 4], ropes: 1 },
  }

  built = build(lifts, [
    :hang(0, Mount { hanger: 0, notch: 4 }),
    :hang(1, Mount { hanger: 1, notch: 4 }),
    :add_tie(Tie { from: Hole { girder: 0, notch: 4 }, to: Hole { girder: 1, notch: 4 } }),
  ])

  // The girders' 40 kg each cancel, and each hoist resists with 350 N at a meter a second.
  frames = play_night(built).frames
  var speed = 0.0, ticks_on_both = 0
  for tick in 1..frames.size {
    on_board = riders(built, frames[tick - 1].pose, frames[tick].walker)
    kg = 80.0 + on_board.sum(it => it.kg)
    lift = 9.81 * on_board.sum(it => if it.body == 0 { -it.kg } else { it.kg })
    speed = (kg * speed + lift / 60.0) / (kg + 700.0 / 60.0)
    expect (frames[tick].pose[0] - frames[tick - 1].pose[0]).is_near(speed / 60.0, 1e-7)
    expect frames[tick].pose[1].is_near(-frames[tick].pose[0], 1e-7)
    if on_board.size == 2 and speed.abs() > 0.5 { ticks_on_both += 1 }
  }

  expect ticks_on_both > 5
}

test "a rope hauls a drawbridge up just as fast as its leverage allows" {
  expect play_night(levels[6].foremans_plan()).frames[210].foot.y is 5650..=5670
}

test "a drawbridge that's held level shows what its rope really pulls" {
  // B's 50 kg at 2.5 m and its bucket's 15 kg at 5 m make 200 kg·m, and the rope is at 4.5 m.
  frames = play_night(levels[6].foremans_plan()).frames
  expect frames[300].pose[1].abs() < 0.01
  for body, position in frames[300].pose { expect position.is_near(frames[299].pose[body], 1e-6) }
  expect frames[300].tensions[0].is_near(200.0 / 4.5, 0.05)
  bridge = frames[300].balances[1]
  expect bridge.forward.is_near(200.0, 0.05) and bridge.backward.is_near(200.0, 0.05)
}

test "two hoists on the move both show the whole pull of their rope" {
  // At full speed their equal frictions share the 65 kg between them, so the rope pulls 87.5 kg.
  frame = play_night(levels[3].foremans_plan()).frames[180]
  expect frame.tensions[0].round() == 87.0
  expect frame.balances.map(it => (it.forward.round(), it.backward.round()))
    == [(87.0, 120.0), (87.0, 55.0)]
}

// A player's site can pinch a girder in ways that the nine can't, and the figures may then be 2 mm
// out. Nothing else is excused.
fn expect_lawful_night(built: Plan) {
  _ = expect_steady_walk(built)
  expect_no_motor(built, pinch: 0.002)
}

test "he and the girders keep their rules on sites that a player could make" {
  set_time_limit(120s)
  expect_lawful_night(homemade_plan(u32(each(0..100))))
}

// Expects that a player could make this site, and that none of these changes is refused.
fn allowed_plan(more: [Piece], changes: [Change]) -> Plan {
  blueprint =
    new_site_with(more, delivery: Delivery { girders: [8], buckets: 1, ropes: 1, bricks: 20 })
  expect blueprint.flaw() is none
  built = build(blueprint.site(), changes)
  expect recipe(built).size == changes.size
  built
}

test "a rope doesn't stretch as its hole sweeps right by the pulley" {
  expect_no_motor(
    allowed_plan(
      [:pivot(200, 800)],
      [
        :hang(0, Mount { hanger: 0, notch: 0 }),
        :add_bucket(Hook { hole: Hole { girder: 0, notch: 16 }, column: 38 }),
        :fill(0, 19),
      ],
    )
  )
}

test "a girder whose pivot just touches a corner comes to rest on it, and isn't thrown back" {
  built = allowed_plan(
    [:prop(1950, 2000, 320), :pivot(1950, 330)],
    [
      :hang(0, Mount { hanger: 0, notch: 16 }),
      :add_bucket(Hook { hole: Hole { girder: 0, notch: 0 }, column: 26 }),
      :fill(0, 0),
    ],
  )
  expect_no_motor(built)
  (_, poses) = settle(built)
  for tick in 1..poses.size { expect poses[tick][0] >= poses[tick - 1][0] - 1e-9 }
}

test "he can pace all night over a gap, with long floors above and below him" {
  var blueprint = starting_blueprint()
  blueprint.door.x = 100
  blueprint.pieces = [
    :floor(0, 200, 500), :floor(205, 2000, 500), :floor(0, 2000, 200), :floor(0, 2000, 300),
    :floor(0, 2000, 400), :floor(0, 2000, 800), :wall(265, 500, 700), :wall(90, 500, 700),
  ]
  (lefts, rights) = expect_steady_walk(Plan(blueprint.site()))
  expect lefts > 400 and rights > 400
}
