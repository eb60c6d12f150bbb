import ./levels { levels }
import ./night { play_night }

test "the film opens on the plan, and shows the recorded pose at every tick" {
  night = play_night(levels[6].foremans_plan())
  expect pose_at(night, -prelude) == [0.0, 0.0]
  expect night.frames[0].pose[0] > 1.0
    and pose_at(night, -0.001)[0].is_near(night.frames[0].pose[0], 0.001)
  for tick, frame in night.frames { expect shot_at(night, F64(tick)).pose == frame.pose }
}

test "on screen he keeps his pace between ticks, faces the way he goes, and stays by his footing" {
  night = play_night(levels[each(0..levels.size)].foremans_plan())
  for tick in 0..night.last_tick() {
    (frame, next) = (night.frames[tick], night.frames[tick + 1])
    for part in [0.0, 0.25, 0.75] {
      figure = shot_at(night, F64(tick) + part).figure
      x = F64(frame.foot.x) + F64(next.foot.x - frame.foot.x) * part
      expect figure.foot.x.is_near(x / 1000.0, 1e-9)
      expect figure.facing == if frame.walker.facing == :right { 1.0 } else { -1.0 }

      // His height is smoothed over five ticks each way, and no further.
      heights =
        night.frames[max(tick - 5, 0)..min(tick + 7, night.frames.size)].map(it => it.foot.y)
      shown = figure.foot.y * 1000.0
      expect heights.any(y => F64(y) < shown + 0.001) and heights.any(y => F64(y) > shown - 0.001)
    }
  }
}

test "between two ticks, a girder is shown on its way from one pose to the next" {
  night = play_night(levels[0].foremans_plan())
  for tick in 0..night.last_tick() {
    (from, to) = (night.frames[tick].pose[0], night.frames[tick + 1].pose[0])
    expect shot_at(night, F64(tick) + 0.25).pose[0].is_near(0.75 * from + 0.25 * to, 1e-9)
  }
}
