// Finds what there is to hear in a stretch of a night.
import ./film { plain_drop, pose_at, ticks_per_gait }
import ./night { Night }

// Footfalls are counted from 0.
pub type Cue = footfall(Int) | clank | bounce | goodnight | alarm

// A girder that loses this much speed in a tick has hit something.
const jolt = 0.003

// The cues that come after `from`, up to and including `to`.
pub fn cues_between(night: Night, from: F64, to: F64) -> List<Cue> {
  var cues = List<Cue>()
  for tick in from.floor().to_int_clamped() + 1..=to.floor().to_int_clamped() {
    if walker_cue(night, tick) is some(cue) { cues.push(cue) }
    if is_jolted(night, tick) and not is_jolted(night, tick - 1) { cues.push(:clank) }
  }

  cues
}

// A foot lands whenever his legs are furthest apart.
fn walker_cue(night: Night, tick: Int) -> Cue? {
  pace_ticks = (ticks_per_gait / 2.0).to_int_clamped(2, 100)
  if tick <= night.last_tick() {
    return if tick > 0 and tick % pace_ticks == pace_ticks / 2 {
      :footfall(tick / pace_ticks)
    } else {
      none
    }
  }

  since = tick - night.last_tick()
  match night.ending {
    :in_bed if since == 20 => :goodnight
    :in_net(_) if since == plain_drop(night).ticks() => :bounce
    :alarm_clock if since == 1 => :alarm
    else => none
  }
}

fn is_jolted(night: Night, tick: Int) -> Bool {
  if tick < 2 { return false }
  poses = List.filled_by(3, ago => pose_at(night, F64(tick - ago)))
  for body in 0..night.rig.girders.size {
    (now, before) = (poses[0][body] - poses[1][body], poses[1][body] - poses[2][body])
    if before.abs() - now.abs() > jolt { return true }
  }

  false
}
