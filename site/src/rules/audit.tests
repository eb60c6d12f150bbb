// Looks for a motor, by holding each tick of a machine to Newton's laws. The weights come from the
// plan, and the numbers are written out, so nothing here is shared with the code that it checks.
import ./geometry { clearances, counterweights, hung_girders, slacks }
import ./machine { Machine }
import ./plan { Plan }

const tick = 1.0 / 60.0

// Some or all of his weight, on the girder that's `body` in a pose, at `x` meters across the site.
pub data Rider { body: Size, x: F64, kg: F64 }

// `moment` is in kilogram-meters to the right of the pivot if it turns, and otherwise in kilograms.
data Mass { turns: Bool, friction: F64, inertia: F64, moment: F64 }

fn Mass.add(edit self, kg: F64, out: F64) {
  @inertia += if @turns { kg * out * out } else { kg }
  @moment += if @turns { kg * out } else { kg }
}

fn Mass.energy(self, position: F64, speed: F64) -> F64 {
  9.81 * @moment * (if @turns { position.sin() } else { position }) + @inertia * speed * speed / 2.0
}

fn masses(built: Plan, pose: [F64], riders: [Rider]) -> List<Mass> {
  var found = List<Mass>()
  for body, girder in hung_girders(built) {
    mount = built.mounts[girder] else panic("it's in the yard")
    (hanger, length) = (built.site.hangers[mount.hanger], F64(built.site.supplies.girders[girder]))
    var mass = if hanger.travel == :pivot {
      Mass { turns: true, friction: 1500.0, inertia: 10.0 * length.powi(3) / 12.0, moment: 0.0 }
    } else {
      Mass { turns: false, friction: 350.0, inertia: 0.0, moment: 0.0 }
    }

    mass.add(10.0 * length, (length - F64(mount.notch)) / 2.0)
    for bucket in built.buckets {
      if bucket.hook.hole.girder != girder or bucket.hook.column is not none { continue }
      mass.add(F64(5 + 10 * bucket.bricks), F64(bucket.hook.hole.notch - mount.notch) / 2.0)
    }

    for rider in riders {
      if rider.body == body {
        mass.add(rider.kg, (rider.x - hanger.at.x) / pose[body].cos())
      }
    }

    found.push(mass)
  }

  for bucket in counterweights(built) {
    kg = F64(5 + 10 * bucket.bricks)
    found.push(Mass { turns: false, friction: 20.0, inertia: kg, moment: kg })
  }

  found
}

fn room(built: Plan, pose: [F64]) -> List<F64> { slacks(built, pose) + clearances(built, pose) }

// Which things met in a tick. Two round ends that brush past each other at speed can be apart again
// by the end of it, so this also counts those that were heading straight for each other.
fn have_met(built: Plan, before: [F64], after: [F64]) -> List<Bool> {
  begun = List.filled_by(before.size, body => before[body] + (after[body] - before[body]) / 1000.0)
  (first, early, last) = (room(built, before), room(built, begun), room(built, after))
  List.filled_by(
    first.size,
    at => min(last[at], first[at] + (early[at] - first[at]) * 1000.0) < 0.005,
  )
}

// Whether a taut rope or something that the body has come to touch could be driving it this way,
// which is so if moving it the other way would leave less room. A glancing contact can change sides
// within a tick, and one of two at once can hide the other, so this tries both poses and two moves.
fn is_pressed(built: Plan, before: [F64], after: [F64], body: Size, direction: F64) -> Bool {
  met = have_met(built, before, after)
  for (pose, distance) in [(after, 0.002), (after, 1e-7), (before, 1e-7)] {
    var moved: List<F64> = copy pose
    moved[body] += if direction > 0.0 { -distance } else { distance }
    unmoved = room(built, pose)
    for index, left in room(built, moved) {
      if met[index] and left < unmoved[index] - 1e-12 { return true }
    }
  }

  false
}

// `surplus` is how many joules the machine has now, over the fewest that it has ever had. What he
// brings or takes by walking on it isn't counted.
pub type Audit { built: Plan, machine: Machine, surplus: F64 = 0.0 }

pub fn Audit.new(take built: Plan, take machine: Machine) -> Audit { Audit { built, machine } }

// Checks that the machine got from the last one to this, in a tick, by gravity, ropes and contact.
pub fn Audit.expect_lawful(edit self, next: Machine, riders: [Rider]) {
  for body, mass in masses(@built, @machine.pose, riders) {
    (position, speed) = (@machine.pose[body], @machine.speeds[body])
    (next_position, next_speed) = (next.pose[body], next.speeds[body])
    @surplus += mass.energy(next_position, next_speed) - mass.energy(position, speed)

    // Any force that gravity and friction don't explain has to come from a rope or a contact.
    weight = 9.81 * mass.moment * if mass.turns { position.cos() } else { 1.0 }
    force = mass.inertia * (next_speed - speed) / tick + mass.friction * next_speed + weight
    expect force.abs() < 1.0 or is_pressed(@built, @machine.pose, next.pose, body, force)

    // So does any movement that its speed doesn't explain.
    drift = next_position - position - next_speed * tick
    expect drift.abs() < 1e-6 or is_pressed(@built, @machine.pose, next.pose, body, drift)
  }

  // A joule is a brick lifted by a centimeter, which leaves room for the error in a tick.
  @surplus = max(@surplus, 0.0)
  expect @surplus < 1.0

  for rope, slack in slacks(@built, next.pose) {
    expect slack > -0.005 and (next.tensions[rope] == 0.0 or slack < 0.005)
  }

  expect clearances(@built, next.pose).all(room => room > -0.005)
  @machine = next
}
