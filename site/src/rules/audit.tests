// Looks for a motor, by holding each tick of a machine to Newton's laws. The weights come from the
// plan, and the numbers are written out, so nothing here is shared with the code that it checks.
import ./geometry { Clearance, clearances, counterweights, hung_girders, slacks }
import ./machine { Machine }
import ./plan { Plan }

const tick = 1.0 / 60.0

// Some or all of his weight, on the girder that's `body` in a pose, at `x` meters across the site.
pub data Rider { body: Size, x: F64, kg: F64 }

// `moment` is in kilogram-meters to the right of the pivot if it turns, and otherwise in kilograms.
// `left_moment` is how much hangs to the left of the pivot.
data Mass { turns: Bool, friction: F64, inertia: F64, moment: F64, left_moment: F64 = 0.0 }

fn Mass.add(edit self, kg: F64, out: F64) {
  @inertia += if @turns { kg * out * out } else { kg }
  @moment += if @turns { kg * out } else { kg }
  if @turns and out < 0.0 { @left_moment -= kg * out }
}

fn Mass.energy(self, position: F64, speed: F64) -> F64 {
  9.81 * @moment * (if @turns { position.sin() } else { position }) + @inertia * speed * speed / 2.0
}

fn masses(built: Plan, pose: [F64], riders: [Rider]) -> List<Mass> {
  var found = List<Mass>()
  for body, girder in hung_girders(built) {
    mount = built.mounts[girder] else panic("it's in the yard")
    (hanger, length) = (built.site.hangers[mount.hanger], F64(built.site.supplies.girders[girder]))
    var mass = if hanger.travel == :pivot {
      Mass { turns: true, friction: 1500.0, inertia: 10.0 * length.powi(3) / 12.0, moment: 0.0 }
    } else {
      Mass { turns: false, friction: 350.0, inertia: 0.0, moment: 0.0 }
    }

    mass.add(10.0 * length, (length - F64(mount.notch)) / 2.0)
    for bucket in built.buckets {
      if bucket.hook.hole.girder != girder or bucket.hook.column is not none { continue }
      mass.add(F64(5 + 10 * bucket.bricks), F64(bucket.hook.hole.notch - mount.notch) / 2.0)
    }

    for rider in riders {
      if rider.body == body {
        mass.add(rider.kg, (rider.x - hanger.at.x) / pose[body].cos())
      }
    }

    found.push(mass)
  }

  for bucket in counterweights(built) {
    kg = F64(5 + 10 * bucket.bricks)
    found.push(Mass { turns: false, friction: 20.0, inertia: kg, moment: kg })
  }

  found
}

fn room(built: Plan, pose: [F64]) -> List<F64> {
  slacks(built, pose) + clearances(built, pose).map(it => it.room)
}

// The room that would be left after a move, if everything kept on straight the way that it set out.
fn headed_room(built: Plan, before: [F64], after: [F64]) -> List<F64> {
  begun = List.filled_by(before.size, body => before[body] + (after[body] - before[body]) / 1e5)
  (first, early) = (room(built, before), room(built, begun))
  List.filled_by(first.size, at => first[at] + (early[at] - first[at]) * 1e5)
}

// Which things met in a tick. Two round ends that brush past each other at speed can be apart again
// by the end of it, so this also counts those that were heading straight for each other.
fn have_met(built: Plan, before: [F64], after: [F64]) -> List<Bool> {
  (headed, last) = (headed_room(built, before, after), room(built, after))
  List.filled_by(last.size, at => min(last[at], headed[at]) < 0.005)
}

// Whether a taut rope or something that the body has come to touch could be driving it this way,
// which is so if moving it the other way would leave less room. A glancing contact can change sides
// within a tick, and one of two at once can hide the other, so this tries both poses and two moves.
fn is_pressed(built: Plan, before: [F64], after: [F64], body: Size, direction: F64) -> Bool {
  met = have_met(built, before, after)
  for (pose, distance) in [(after, 0.002), (after, 1e-7), (before, 1e-7)] {
    back = moved(pose, body, if direction > 0.0 { -distance } else { distance })
    unmoved = room(built, pose)
    for index, left in room(built, back) {
      if met[index] and left < unmoved[index] - 1e-12 { return true }
    }
  }

  false
}

// `surplus` is how many joules the machine has now, over the fewest that it has ever had. What he
// brings or takes by walking on it isn't counted. `pinch` is how far the figures may be from the
// movement in a tick when a body is caught between two things, where the game runs out of trials.
pub type Audit { built: Plan, machine: Machine, pinch: F64, surplus: F64 = 0.0 }

pub fn Audit.new(take built: Plan, take machine: Machine, pinch: F64 = 0.0) -> Audit {
  Audit { built, machine, pinch }
}

// Checks that the machine got from the last one to this, in a tick, by gravity, ropes and contact.
pub fn Audit.expect_lawful(edit self, next: Machine, riders: [Rider]) {
  for body, mass in masses(@built, @machine.pose, riders) {
    (position, speed) = (@machine.pose[body], @machine.speeds[body])
    (next_position, next_speed) = (next.pose[body], next.speeds[body])
    @surplus += mass.energy(next_position, next_speed) - mass.energy(position, speed)

    // Any force that gravity and friction don't explain has to come from a rope or a contact.
    weight = 9.81 * mass.moment * if mass.turns { position.cos() } else { 1.0 }
    force = mass.inertia * (next_speed - speed) / tick + mass.friction * next_speed + weight
    expect force.abs() < 1.0 or is_pressed(@built, @machine.pose, next.pose, body, force)

    // So does any movement that its speed doesn't explain.
    drift = next_position - position - next_speed * tick
    expect drift.abs() < 1e-6 or is_pressed(@built, @machine.pose, next.pose, body, drift)
  }

  // A joule is a brick lifted by a centimeter, which leaves room for the error in a tick.
  @surplus = max(@surplus, 0.0)
  expect @surplus < 1.0

  for rope, slack in slacks(@built, next.pose) {
    expect slack > -0.005 and (next.tensions[rope] == 0.0 or slack < 0.005)
  }

  expect clearances(@built, next.pose).all(it => it.room > -0.005)
  @expect_true_figures(next, riders)
  @machine = next
}

// How fast each rope slackens as a body moves forward, which is also its leverage on that body.
fn leverages(built: Plan, pose: [F64], body: Size) -> List<F64> {
  (ahead, behind) =
    (slacks(built, moved(pose, body, 1e-5)), slacks(built, moved(pose, body, -1e-5)))
  List.filled_by(ahead.size, rope => (ahead[rope] - behind[rope]) / 2e-5)
}

fn moved(pose: [F64], body: Size, distance: F64) -> List<F64> {
  List.filled_by(pose.size, at => pose[at] + if at == body { distance } else { 0.0 })
}

// The two sides of a body's balance, from its weights and from ropes that pull this hard.
fn sides(mass: Mass, position: F64, leverages: [F64], tensions: [F64]) -> (F64, F64) {
  slant = if mass.turns { position.cos() } else { 1.0 }
  var forward = mass.left_moment * slant, backward = (mass.moment + mass.left_moment) * slant
  for rope, kg in tensions {
    forward += kg * max(leverages[rope], 0.0)
    backward += kg * max(-leverages[rope], 0.0)
  }

  (forward, backward)
}

// Checks that the balances and tensions that a tick shows are the forces that moved the bodies.
fn Audit.expect_true_figures(self, next: Machine, riders: [Rider]) {
  (before, met) = (@machine.pose, have_met(@built, @machine.pose, next.pose))
  var touching = List<Clearance>()
  for index, it in clearances(@built, before) {
    if met[next.tensions.size + index] { touching.push(it) }
  }

  give = if is_pinched(@built, before, next.tensions, touching) { @pinch } else { 0.0 }

  // `driven` is where the figures alone would take each body.
  var driven: List<F64> = copy next.pose
  var is_stopping = false
  for body, mass in masses(@built, before, riders) {
    // A balance is the body's weights and ropes, and is more only if another girder bears on it.
    // The game places him to the millimeter, which can be 0.035 kg·m out.
    (shown, pulls) = (next.balances[body], leverages(@built, before, body))
    (forward, backward) = sides(mass, before[body], pulls, next.tensions)
    is_leaning = touching.any(it => it.other is some(other) and (it.body == body or other == body))
    for extra in [shown.forward - forward, shown.backward - backward] {
      expect extra > -0.05 and (extra < 0.05 or is_leaning)
    }

    // A fixed thing pushes back with a force that isn't shown.
    if touching.any(it => it.body == body and it.other is none) {
      is_stopping = is_stopping or not next.pose[body].is_near(before[body], 1e-8)
      continue
    }

    momentum = mass.inertia * @machine.speeds[body] + 9.81 * (shown.forward - shown.backward) * tick
    speed = momentum / (mass.inertia + mass.friction * tick)
    driven[body] = before[body] + speed * tick

    // An end moves along a curve, so a hair of stretch may be taken up afterward, and no more.
    taken_up = next.pose[body] - driven[body]
    expect taken_up.abs() < 1e-6 + give
      or is_leaning
      or is_taking_up(@built, before, next.pose, body, taken_up)
    expect (next.speeds[body] - speed).abs() * tick < taken_up.abs() + 1e-6
  }

  // Each rope pulls just hard enough to stay taut, and each girder bears hard enough to stay clear.
  if is_stopping or could_jam(@built, next.tensions, touching) { return }
  (first, headed) = (room(@built, before), headed_room(@built, before, driven))

  // The game works the forces out by trial, and under a very hard pull it stops a little short.
  hair = 1e-6 + 1e-7 * next.tensions.sum() + give
  for index, left in headed {
    spare = left - min(first[index], 0.0)
    expect spare > -hair
    if next.tensions.get(index) is some(kg) and kg > 0.0 { expect spare < hair }
  }
}

// Whether any body has two things at once that touch it or pull on it.
fn is_pinched(built: Plan, pose: [F64], tensions: [F64], touching: [Clearance]) -> Bool {
  for body in 0..pose.size {
    var holds = touching.count(
      it => (it.body == body or it.other == body) and (it.is_end or it.other is none)
    )
    for rope, leverage in leverages(built, pose, body) {
      if tensions[rope] > 0.0 and leverage != 0.0 { holds += 1 }
    }

    if holds > 1 { return true }
  }

  false
}

// Two girders that are joined twice, by ropes or by touching, can jam. The game then stops short of
// the exact forces, which may be tons, and a rope gives by under a millimeter.
fn could_jam(built: Plan, tensions: [F64], touching: [Clearance]) -> Bool {
  girders = hung_girders(built)
  var joins = touching
    .filter(it => not it.is_end)
    .filter_map(it => it.other.map(other => (girders[other], girders[it.body])))
  for rope, tie in built.ties {
    (from, to) = (tie.from.girder, tie.to.girder)
    if tensions[rope] > 0.0 { joins.push((min(from, to), max(from, to))) }
  }

  Set.of(joins).size < joins.size
}

// Whether a rope that ends up taut pulls the body this way. One that's tied right by its pulley can
// change sides within a tick, so this tries both poses.
fn is_taking_up(built: Plan, before: [F64], after: [F64], body: Size, distance: F64) -> Bool {
  for rope, slack in slacks(built, after) {
    if slack > 1e-5 { continue }
    if [before, after].any(pose => leverages(built, pose, body)[rope] * distance > 0.0) {
      return true
    }
  }

  false
}
