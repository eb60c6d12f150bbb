// A rig in motion. Only `Machine.step` can move a body, and all that it's told is where the
// sleepwalker's weight rests. So there's nowhere for a motor to go.
import ./constraints { Constraint, find_constraints }
import ./rig { Rig, Weight }
import ./vector { xy }
import ./walker { ticks_per_second }

pub const gravity = 9.81
const tick = 1.0 / F64(ticks_per_second)

// The constraints are solved in turn, over and over, until a pass changes no impulse by this much.
// That takes a few passes, or hundreds where ropes and contacts are wedged against each other.
const settled_impulse = 0.00001
const most_passes = 600

// A hole that sweeps right by its pulley can stretch its rope by centimeters in a tick, and then it
// takes more than one nudge to bring that under this many meters.
const deepest_overrun = 0.005
const most_nudges = 4

// What drives a body each way, apart from the fixed things that it rests on. For one that turns,
// it's in kilogram-meters, and `forward` tips its left end down. For one that slides, it's in
// kilograms, and `forward` lifts it.
pub data Balance { forward: F64 = 0.0, backward: F64 = 0.0 }

pub fn Balance.net(self) -> F64 { @forward - @backward }

// This is a half when the two are equal, even if both are nothing.
pub fn Balance.forward_share(self) -> F64 { (@forward + 0.001) / (@forward + @backward + 0.002) }

fn Balance.add(edit self, drive: F64) {
  if drive > 0.0 { @forward += drive } else { @backward -= drive }
}

pub type Machine {
  pub readonly rig: Rig,
  pub readonly pose: List<F64>,
  pub readonly speeds: List<F64>,
  pub readonly balances: List<Balance>,

  // Each rope's tension, in kilograms.
  pub readonly tensions: List<F64>,
}
  // No weight, rope or hanger is ever changed once the girders have been let go.
  claim every method { identical(@rig, old @rig) }
  // A rope never pushes.
  claim every kg in @tensions { kg >= 0.0 }

pub fn Machine.new(take rig: Rig) -> Machine {
  Machine {
    pose: rig.level_pose(),
    speeds: rig.level_pose(),
    balances: List.filled(rig.bodies.size, Balance {}),
    tensions: List.filled(rig.ropes.size, 0.0),
    rig,
  }
}

pub fn Machine.is_still(self) -> Bool { @speeds.all(speed => speed.abs() < 0.0001) }

// Moves everything on by one tick, with these loads on it as well as its own weights.
pub fn Machine.step(edit self, loads: [Weight]) {
  old_speeds = copy @speeds
  inertias = @pull_down(@rig.weights + loads)
  weighed = copy @balances

  // What's left of an overrun is never paid back as speed, which would be energy from nowhere.
  var constraints = find_constraints(@rig, @pose)
  for edit constraint in constraints { constraint.gap = max(constraint.gap, 0.0) }
  impulses = enforce(constraints, inertias, edit @speeds)
  @note_pulls(constraints, impulses)
  @move(copy @speeds)
  @undo_overruns(inertias, weighed, old_speeds)
}

fn Machine.move(edit self, speeds: [F64]) {
  for body, speed in speeds { @pose[body] += speed * tick }
}

// A girder's end moves along a curve, so a tick can stretch a rope by a hair. That's put right at
// once, or it would build up. So that this adds no energy, it never speeds a body up, and it lifts
// the weights by no more than this tick's fall and loss of speed can pay for.
fn Machine.undo_overruns(edit self, inertias: [F64], weighed: [Balance], old_speeds: [F64]) {
  var spare = max(power(weighed, @speeds) + @slowing(inertias, old_speeds), 0.0)
  for round in 0..most_nudges {
    constraints = find_constraints(@rig, @pose).filter(constraint => not constraint.is_grazing())
    is_deep = constraints.any(constraint => constraint.gap < -deepest_overrun)
    if round == 0 or is_deep { spare = @nudge(constraints, inertias, weighed, spare) }
    if not is_deep { break }
  }
}

// Returns what's left of `spare`.
fn Machine.nudge(
  edit self,
  constraints: [Constraint],
  inertias: [F64],
  weighed: [Balance],
  spare: F64,
) -> F64 {
  var nudges = List.filled(@pose.size, 0.0)
  _ = enforce(constraints, inertias, edit nudges)
  lift = -power(weighed, nudges)
  if lift > spare {
    for edit nudge in nudges { nudge *= spare / lift }
  }

  @move(nudges)
  for body, nudge in nudges {
    speed = @speeds[body]
    @speeds[body] = (speed + nudge).clamp(min(speed, 0.0), max(speed, 0.0))
  }

  max(spare - lift, 0.0)
}

// How fast the weights would fall at these speeds, in kilogram-meters a second.
fn power(weighed: [Balance], speeds: [F64]) -> F64 {
  var total = 0.0
  for body, speed in speeds { total += weighed[body].net() * speed }
  total
}

// How fast the bodies lost the energy of their motion in this tick, in kilogram-meters a second.
// It's 0 if they gained any.
fn Machine.slowing(self, inertias: [F64], old_speeds: [F64]) -> F64 {
  var joules = 0.0
  for body, speed in @speeds {
    frictionless = inertias[body] - @rig.bodies[body].friction * tick
    joules += frictionless * (old_speeds[body] * old_speeds[body] - speed * speed) / 2.0
  }

  max(joules, 0.0) / gravity / tick
}

// Applies gravity and friction, and returns how hard each body is to speed up. Friction is taken at
// the new speed, which keeps it stable however light the body is.
fn Machine.pull_down(edit self, weights: [Weight]) -> List<F64> {
  var inertias = @rig.bodies.map(body => body.spin_inertia)
  @balances.fill(Balance {})
  for weight in weights {
    (index, offset) = (weight.point.body, weight.point.offset)
    body = @rig.bodies[index]
    inertias[index] += weight.kg * if body.turns { offset * offset } else { 1.0 }
    @balances[index].add(body.leverage(@rig.place(@pose, weight.point), xy(0.0, -weight.kg)))
  }

  for index, body in @rig.bodies {
    momentum = inertias[index] * @speeds[index] + @balances[index].net() * gravity * tick
    inertias[index] += body.friction * tick
    @speeds[index] = momentum / inertias[index]
  }

  inertias
}

// A rope can't push, and a contact can't pull.
type Impulse = F64 where it >= 0.0

// Slows the bodies just enough that no gap closes past zero, and returns the impulse of each
// constraint.
fn enforce(constraints: [Constraint], inertias: [F64], edit speeds: List<F64>) -> List<Impulse> {
  var impulses = List<Impulse>.filled(constraints.size, 0.0)
  for _ in 0..most_passes {
    var largest_change = 0.0
    for index, constraint in constraints {
      impulse = needed_impulse(constraint, impulses[index], inertias, speeds)
      change = impulse - impulses[index]
      for lever in constraint.levers {
        speeds[lever.body] += change * lever.leverage / inertias[lever.body]
      }

      impulses[index] = impulse
      largest_change = max(largest_change, change.abs())
    }

    if largest_change < settled_impulse { break }
  }

  impulses
}

fn needed_impulse(constraint: Constraint, so_far: F64, inertias: [F64], speeds: [F64]) -> F64 {
  claim result >= 0.0

  // A rope that's tied at a pivot has no leverage, and can do nothing.
  give = constraint.levers.sum(lever => lever.leverage * lever.leverage / inertias[lever.body])
  if give < 1e-9 { return 0.0 }

  opening = constraint.levers.sum(lever => lever.leverage * speeds[lever.body])
  impulse = so_far - (opening + constraint.gap / tick) / give
  if impulse > 0.0 { impulse } else { 0.0 }
}

// Adds what the bodies do to each other to their balances.
fn Machine.note_pulls(edit self, constraints: [Constraint], impulses: [Impulse]) {
  for index, constraint in constraints {
    kg = impulses[index] / tick / gravity
    if index < @tensions.size { @tensions[index] = kg }
    if constraint.levers.size < 2 { continue }
    for lever in constraint.levers { @balances[lever.body].add(kg * lever.leverage) }
  }
}
