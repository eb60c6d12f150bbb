import ./audit { Audit }
import ./building { Landmark, Site, Supplies, floor, hoist, pivot, prop }
import ./change { Change, build }
import ./plan { Hole, Hook, Mount, Plan, Tie }
import ./rig { Point, widest_swing }
import ./samples { hang, hole }

// The first pivot has a prop 2 m to its left and 1 m down. The next two are close enough for their
// girders to meet.
const site = Site {
  blocks: [floor(0.0, 1.0, 5.0), prop(2.0, 4.0, 4.0)],
  hangers: [pivot(5.0, 5.0), pivot(10.0, 5.0), pivot(13.0, 5.5), hoist(17.5, 5.0, 3.0, 6.0)],
  supplies: Supplies { girders: [4, 4, 4], buckets: 3, ropes: 2, bricks: 30 },
  door: Landmark { nth_floor: 0, x: 0.5 },
  bed: Landmark { nth_floor: 0, x: 0.5 },
}

fn load(offset: F64, kg: F64) -> Weight { Weight { point: Point { body: 0, offset }, kg } }

fn after(seconds: Int, changes: [Change], loads: [Weight] = []) -> Machine {
  var machine = Machine(Rig(build(site, changes)))
  for _ in 0..seconds * 60 { machine.step(loads) }
  machine
}

test "a balanced girder stays level, and a kilogram more tips it" {
  // The bucket's 35 kg at 2 m matches 70 kg at 1 m.
  changes: List<Change> = [hang(0, 1, 4), :add_bucket(Hook { hole: hole(0, 0) }), :fill(0, 3)]
  balanced = after(5, changes, loads: [load(1.0, 70.0)])
  expect balanced.pose == [0.0] and balanced.balances == [Balance { forward: 70.0, backward: 70.0 }]
  expect after(5, changes, loads: [load(1.0, 71.0)]).pose[0] < -0.02
  expect after(5, changes, loads: [load(1.0, 69.0)]).pose[0] > 0.02
}

test "a girder that hangs off center swings down to its pivot's stop" {
  machine = after(20, [hang(0, 1, 2)])
  expect machine.pose[0].is_near(-widest_swing, 0.0001) and machine.is_still()
}

test "a girder comes to rest with its end on a prop" {
  // The end is 2 m out, and its center stops 0.1 m above the prop, so it falls 0.9 m.
  machine = after(10, [hang(0, 0, 4)], loads: [load(-1.0, 70.0)])
  expect machine.pose[0].is_near((0.9 / 2.0).asin(), 0.001)
}

test "one girder's end pushes another up" {
  machine = after(10, [hang(0, 1, 4), hang(1, 2, 4)], loads: [load(-2.0, 70.0)])
  expect machine.pose[0] > 0.3 and machine.pose[1] < -0.1
}

test "a counterweight holds up a hoist until the load outweighs it" {
  changes: List<Change> = [
    hang(0, 3, 4),
    :add_bucket(Hook { hole: hole(0, 4), column: 2 }),
    :fill(0, 7),
  ]

  held = after(10, changes, loads: [load(0.0, 30.0)])
  expect held.pose[0] > 0.99 and held.tensions[0].is_near(75.0, 0.01)
  sunk = after(20, changes, loads: [load(0.0, 40.0)])
  expect sunk.pose[0].is_near(-2.0, 0.001) and sunk.pose[1].is_near(2.0, 0.001)
  expect sunk.balances[0].net().is_near(-5.0, 0.01)
}

test "a counterweight stops at the ground, and at its pulley" {
  // The girder's end is 4 m from its pivot, so it could go further than the counterweight.
  hooked: List<Change> = [hang(0, 1, 0), :add_bucket(Hook { hole: hole(0, 8), column: 2 })]
  grounded = after(20, hooked + [Change.fill(0, 30)])
  expect grounded.pose[1].is_near(0.85 - 3.0, 0.001) and grounded.tensions[0] < 25.0

  deep = Site { ..site, hangers: [hoist(10.0, 9.0, 1.0, 9.0)] }
  var hauled = Machine(Rig(build(deep, [hang(0, 0, 4), hooked[1]])))
  for _ in 0..1200 { hauled.step([]) }
  expect hauled.pose[1].is_near(9.5 - 3.0, 0.001) and hauled.tensions[0].is_near(40.0, 0.01)
}

test "a girder that rests on another has that in both of their balances" {
  // Nothing else holds either of them, so each one's two sides have to be equal.
  machine = after(60, [
    hang(0, 1, 4),
    hang(1, 2, 4),
    :add_bucket(Hook { hole: hole(0, 0) }),
    :add_bucket(Hook { hole: hole(1, 0) }),
    :fill(0, 10),
    :fill(1, 10),
  ])
  expect machine.balances.all(it => it.forward > 100.0 and it.net().abs() < 0.1)
}

test "a rope lifts one girder as another goes down, and goes slack when it's pushed" {
  changes: List<Change> = [
    hang(0, 1, 4),
    hang(1, 3, 4),
    :add_tie(Tie { from: hole(0, 8), to: hole(1, 4) }),
  ]

  lifted = after(10, changes, loads: [load(2.0, 70.0)])
  expect lifted.pose[1].is_near(1.0, 0.001) and lifted.pose[0].is_near(-0.52, 0.01)

  var pushed = Machine(lifted.rig)
  for _ in 0..10 { pushed.step([load(-2.0, 5000.0)]) }
  expect pushed.tensions == [0.0] and pushed.rig.slack(pushed.pose, pushed.rig.ropes[0]) > 0.01
}

// Works out the machine's energy in joules, without any of the code that moves it.
fn energy(machine: Machine) -> F64 {
  var total = 0.0
  for index, body in machine.rig.bodies {
    total += body.spin_inertia * machine.speeds[index].powi(2) / 2.0
  }

  for weight in machine.rig.weights {
    (position, speed) = (machine.pose[weight.point.body], machine.speeds[weight.point.body])
    (height, velocity) = if machine.rig.bodies[weight.point.body].turns {
      (weight.point.offset * position.sin(), weight.point.offset * speed)
    } else {
      (position, speed)
    }

    total += weight.kg * (9.81 * height + velocity * velocity / 2.0)
  }

  total
}

type Notch = Int where 0 <= it <= 8
type Third = Int where 0 <= it <= 2
type Bricks = Int where 0 <= it <= 15

type Fitting =
  | bucket(Third, Notch, Bricks)
  | counterweight(Third, Notch, Bricks)
  | tie(Third, Notch, Notch)

fn fitted(notches: (Notch, Notch), has_hoist: Bool, fittings: [Fitting]) -> Plan {
  var changes: List<Change> = [
    hang(0, 1, notches.0),
    hang(1, 2, notches.1),
    hang(2, if has_hoist { 3 } else { 0 }, 4),
  ]
  for fitting in fittings {
    next = build(site, changes).buckets.size
    changes += match fitting {
      :bucket(girder, notch, bricks) => [
        Change.add_bucket(Hook { hole: hole(girder, notch) }),
        :fill(next, bricks),
      ]
      :counterweight(girder, notch, bricks) => [
        Change.add_bucket(Hook { hole: hole(girder, notch), column: 2 }),
        :fill(next, bricks),
      ]
      :tie(girder, from, to) => [
        Change.add_tie(Tie { from: hole(girder, from), to: hole((girder + 1) % 3, to) }),
      ]
    }
  }

  build(site, changes)
}

fn expect_no_cheating(built: Plan) {
  var machine = Machine(Rig(built))
  var audit = Audit(built, machine)
  var lowest = energy(machine)
  for _ in 0..240 {
    machine.step([])
    audit.expect_lawful(machine, [])

    // A joule is a brick lifted by a centimeter, which leaves room for the error in a tick.
    expect energy(machine) < lowest + 1.0
    lowest = min(lowest, energy(machine))

    // Two ropes that fight each other pull with most of a ton, and stretch by a few millimeters.
    expect find_constraints(machine.rig, machine.pose).all(it => it.gap > -0.005)
  }
}

test "no rig gains energy, stretches a rope or sinks into anything" (
  notches: (Notch, Notch),
  has_hoist: Bool,
  fittings: List<Fitting>,
) {
  expect_no_cheating(fitted(notches, has_hoist, fittings[..min(fittings.size, 8)]))
}

test "a rope that swings a girder fast doesn't spring back when the girder stops" {
  expect_no_cheating(fitted((6, 3), false, [:counterweight(0, 0, 8), :counterweight(1, 5, 1)]))
}

test "two ropes that pull against each other hold" {
  expect_no_cheating(fitted((3, 0), false, [:tie(2, 0, 7), :tie(2, 7, 0)]))
}

test "a rig that wedges itself doesn't climb back out" {
  expect_no_cheating(fitted((0, 5), true, [
    :bucket(0, 6, 10), :counterweight(2, 7, 7), :tie(0, 1, 7),
  ]))
  expect_no_cheating(fitted((2, 3), false, [
    :bucket(1, 8, 14), :tie(0, 3, 2), :bucket(1, 8, 15), :tie(0, 1, 4),
  ]))
  expect_no_cheating(fitted((1, 1), false, [
    :bucket(2, 7, 1), :tie(2, 4, 7), :tie(2, 4, 1), :bucket(0, 3, 5), :counterweight(1, 7, 13),
    :bucket(1, 8, 12),
  ]))
}

test "a girder's end that slides off another's is pushed only while they touch" {
  expect_no_cheating(fitted((6, 4), false, [:bucket(1, 0, 0)]))
}
