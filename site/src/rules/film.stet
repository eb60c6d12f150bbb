// Turns a recorded night into a picture for any moment. Time is in ticks since he set out, and may
// fall between two of them.
import math { pi }
import ./easing { ease }
import ./fall { Fall }
import ./figure { Figure }
import ./night { Frame, Night }
import ./units { mm_to_meters }
import ./vector { Vector, xy }
import ./walker { ticks_per_second }

// However long the girders take to settle, that's shown in this many ticks, before he sets out.
pub const prelude = 60.0

// He takes two paces in this many ticks.
pub const ticks_per_gait = 56.0

// `net_dip` is where he's pressing into the net, and how deeply.
pub data Shot {
  pose: List<F64>,
  figure: Figure,
  net_dip: Vector = Vector {},
  is_tucked_in: Bool = false,
}

pub fn end_time(night: Night) -> F64 { F64(night.last_tick() + night.aftermath.size - 1) }
pub fn seconds(ticks: F64) -> F64 { ticks / F64(ticks_per_second) }

pub fn frame_at(night: Night, time: F64) -> read Frame {
  night.frames[time.floor().to_int_clamped(0, night.last_tick())]
}

pub fn shot_at(night: Night, time: F64) -> Shot {
  pose = pose_at(night, time)
  walking = walking_figure(night, time)
  overtime = seconds(time - F64(night.last_tick()))
  if overtime <= 0.0 { return Shot { pose, figure: walking } }

  match night.ending {
    :in_bed => Shot { pose, figure: lying_down(walking, overtime), is_tucked_in: overtime > 0.6 }
    :in_net(_) => {
      tumble = Fall(walking).at(overtime)
      Shot { pose, figure: tumble.figure, net_dip: tumble.net_dip }
    }
    :alarm_clock => Shot { pose, figure: Figure { ..walking, swing: 0.0 } }
  }
}

pub fn pose_at(night: Night, time: F64) -> List<F64> {
  last = F64(night.last_tick())
  if time > last { return between(night.aftermath, time - last) }
  if time >= 0.0 {
    return blend(frame_at(night, time).pose, frame_at(night, time + 1.0).pose, time - time.floor())
  }

  // The prelude begins at the true speed, and hurries through whatever is left.
  elapsed = time + prelude
  left_over = max(F64(night.settling.size - 1) - prelude, 0.0)
  between(night.settling, elapsed + left_over * (elapsed / prelude).powi(4))
}

fn between(poses: [List<F64>], time: F64) -> List<F64> {
  index = time.floor().to_int_clamped(0, poses.size - 1)
  blend(poses[index], poses[min(index + 1, poses.size - 1)], time - time.floor())
}

fn blend(from: [F64], to: [F64], fraction: F64) -> List<F64> {
  List.filled_by(from.size, i => from[i] + (to[i] - from[i]) * fraction)
}

fn walking_figure(night: Night, time: F64) -> Figure {
  walked = time.clamp(0.0, F64(night.last_tick()))
  tick = walked.floor().to_int_clamped(0, night.last_tick())
  next = min(tick + 1, night.last_tick())
  Figure {
    foot: eased_foot(night, tick).toward(eased_foot(night, next), walked - walked.floor()),
    facing: F64(night.frames[tick].walker.facing.sign),
    slope: night.frames[tick].slope,
    gait: 2.0 * pi * walked / ticks_per_gait,
    swing: min(walked / 10.0, 1.0),
    seconds: seconds(time + prelude),
  }
}

// A step up or down can take a single tick, so his height is averaged over the ticks around it.
fn eased_foot(night: Night, tick: Int) -> Vector {
  reach = min(5, min(tick, night.last_tick() - tick))
  nearby = night.frames[tick - reach..tick + reach + 1]
  xy(
    mm_to_meters(night.frames[tick].foot.x),
    nearby.sum(frame => mm_to_meters(frame.foot.y)) / F64(nearby.size),
  )
}

fn lying_down(walking: Figure, elapsed: F64) -> Figure {
  done = ease(elapsed / 0.6)
  foot = walking.foot + xy(walking.facing * 0.75, 0.7) * done
  Figure { ..walking, foot, lean: done * pi / 2.0, swing: 1.0 - done }
}

// For a night that ends in the net. The verdict, the arrow past what he missed and the sound of the
// bounce all go by a drop, even if he's shown tipping back. That's on purpose: tipping back only
// keeps the picture above the ground, and has no say in what he fell past, or when.
pub fn plain_drop(night: Night) -> Fall {
  Fall { from: walking_figure(night, F64(night.last_tick())), manner: :drop }
}
