// Turns a recorded night into a picture for any moment. Time is in ticks since he set out, and may
// fall between two of them.
import math { pi }
import ./building { net_height, site_width }
import ./figure { Figure }
import ./machine { gravity }
import ./night { Frame, Night }
import ./units { mm_to_meters }
import ./vector { Vector, xy }
import ./walker { pace, ticks_per_second }

// However long the girders take to settle, that's shown in this many ticks, before he sets out.
pub const prelude = 60.0

// He takes two paces in this many ticks.
pub const ticks_per_gait = 56.0

// `net_dip` is where he's pressing into the net, and how deeply.
pub data Shot {
  pose: List<F64>,
  figure: Figure,
  net_dip: Vector = Vector {},
  is_tucked_in: Bool = false,
}

pub fn end_time(night: Night) -> F64 { F64(night.last_tick() + night.aftermath.size - 1) }
pub fn seconds(ticks: F64) -> F64 { ticks / F64(ticks_per_second) }

pub fn frame_at(night: Night, time: F64) -> read Frame {
  night.frames[time.floor().to_int_clamped(0, night.last_tick())]
}

pub fn shot_at(night: Night, time: F64) -> Shot {
  pose = pose_at(night, time)
  walking = walking_figure(night, time)
  overtime = seconds(time - F64(night.last_tick()))
  if overtime <= 0.0 { return Shot { pose, figure: walking } }

  match night.ending {
    :in_bed => Shot { pose, figure: lying_down(walking, overtime), is_tucked_in: overtime > 0.6 }
    :in_net(_) => {
      (figure, dip) = if is_low_fall(night) {
        (tipping_back(walking, overtime), sinking(overtime - topple_seconds))
      } else {
        dropping = falling(walking, overtime)
        (dropping, max(resting_height - dropping.foot.y, 0.0))
      }

      Shot { pose, figure, net_dip: xy(figure.foot.x - figure.facing * 1.1, dip) }
    }
    :alarm_clock => Shot { pose, figure: Figure { ..walking, swing: 0.0 } }
  }
}

pub fn pose_at(night: Night, time: F64) -> List<F64> {
  last = F64(night.last_tick())
  if time > last { return between(night.aftermath, time - last) }
  if time >= 0.0 {
    return blend(frame_at(night, time).pose, frame_at(night, time + 1.0).pose, time - time.floor())
  }

  // The prelude begins at the true speed, and hurries through whatever is left.
  elapsed = time + prelude
  left_over = max(F64(night.settling.size - 1) - prelude, 0.0)
  between(night.settling, elapsed + left_over * (elapsed / prelude).powi(4))
}

fn between(poses: [List<F64>], time: F64) -> List<F64> {
  index = time.floor().to_int_clamped(0, poses.size - 1)
  blend(poses[index], poses[min(index + 1, poses.size - 1)], time - time.floor())
}

fn blend(from: [F64], to: [F64], fraction: F64) -> List<F64> {
  List.filled_by(from.size, i => from[i] + (to[i] - from[i]) * fraction)
}

fn walking_figure(night: Night, time: F64) -> Figure {
  walked = time.clamp(0.0, F64(night.last_tick()))
  tick = walked.floor().to_int_clamped(0, night.last_tick())
  next = min(tick + 1, night.last_tick())
  Figure {
    foot: eased_foot(night, tick).toward(eased_foot(night, next), walked - walked.floor()),
    facing: F64(night.frames[tick].walker.facing.sign),
    slope: night.frames[tick].slope,
    gait: 2.0 * pi * walked / ticks_per_gait,
    swing: min(walked / 10.0, 1.0),
    seconds: seconds(time + prelude),
  }
}

// A step up or down can take a single tick, so his height is averaged over the ticks around it.
fn eased_foot(night: Night, tick: Int) -> Vector {
  reach = min(5, min(tick, night.last_tick() - tick))
  nearby = night.frames[tick - reach..tick + reach + 1]
  xy(
    mm_to_meters(night.frames[tick].foot.x),
    nearby.sum(frame => mm_to_meters(frame.foot.y)) / F64(nearby.size),
  )
}

// Goes smoothly from 0 to 1, as `progress` does.
pub fn ease(progress: F64) -> F64 {
  part = progress.clamp(0.0, 1.0)
  part * part * (3.0 - 2.0 * part)
}

fn lying_down(walking: Figure, elapsed: F64) -> Figure {
  done = ease(elapsed / 0.6)
  foot = walking.foot + xy(walking.facing * 0.75, 0.7) * done
  Figure { ..walking, foot, lean: done * pi / 2.0, swing: 1.0 - done }
}

// His feet are at this height when he's lying on the net and it's flat.
const resting_height = net_height + 0.2

const least_drop = 0.05

fn fall_seconds(height: F64) -> F64 {
  (2.0 * max(height - resting_height, least_drop) / gravity).sqrt()
}

// A girder has led him down so far that he can't drop into the net.
fn is_low_fall(night: Night) -> Bool {
  night.ending is :in_net(_)
    and mm_to_meters(night.frames[night.last_tick()].foot.y) < resting_height + least_drop
}

// A replay stops at the misstep, which after a low fall would leave him standing under the net. So
// it shows this as well, which is how he ends up.
pub fn low_landing(night: Night) -> Shot? {
  if is_low_fall(night) { shot_at(night, end_time(night)) } else { none }
}

// How long he's in the air, on a night that ends in the net.
pub fn fall_ticks(night: Night) -> Int {
  height = mm_to_meters(night.frames[night.last_tick()].foot.y)
  (fall_seconds(height) * F64(ticks_per_second)).ceil().to_int_clamped()
}

// Where his foot drops in each tick from the misstep to the net. A low fall is drawn otherwise.
pub fn fall_path(night: Night) -> List<Vector> {
  walking = walking_figure(night, F64(night.last_tick()))
  List.filled_by(fall_ticks(night) + 1, tick => falling(walking, seconds(F64(tick))).foot)
}

// He's out in front of the site in this time, which is before he has fallen as far as his stride.
const topple_seconds = 0.33

// He topples off the front, keeps his pace on the way down, lands on his back and sleeps on.
fn falling(walking: Figure, elapsed: F64) -> Figure {
  fall_time = fall_seconds(walking.foot.y)
  airborne = min(elapsed, fall_time)
  landed = elapsed - airborne
  sag = sinking(landed) + 0.55 * (-3.0 * landed).exp() * (10.0 * landed).sin()
  ahead = walking.facing * mm_to_meters(pace * ticks_per_second) * airborne
  height = walking.foot.y - gravity * airborne * airborne / 2.0 - sag
  foot = xy((walking.foot.x + ahead).clamp(0.0, site_width), height)
  done = ease(airborne / fall_time)
  out_front = ease(elapsed / topple_seconds)
  Figure { ..walking, foot, lean: done * pi / 2.0, swing: 1.0 - done, out_front }
}

// From too low to drop, he tips back into the net as if it were a hammock, and his feet swing up.
fn tipping_back(walking: Figure, elapsed: F64) -> Figure {
  done = ease(elapsed / topple_seconds)
  lying = xy((walking.foot.x + walking.facing * 0.4).clamp(0.0, site_width), resting_height)
  foot = walking.foot.toward(lying, done) - xy(0.0, sinking(elapsed - topple_seconds))
  Figure { ..walking, foot, lean: done * pi / 2.0, swing: 1.0 - done, out_front: done }
}

// How far the net has given under his weight, this many seconds after he lands.
fn sinking(landed: F64) -> F64 { 0.3 * (1.0 - (-8.0 * max(landed, 0.0)).exp()) }
