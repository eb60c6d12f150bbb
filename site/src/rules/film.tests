import ./levels { levels }
import ./night { gap_in_centimeters, play_night }
import ./plan { Plan }
import ./samples { held_low_plan, homemade_plan, low_plan }

test "the film opens on the plan, and shows the recorded pose at every tick" {
  night = play_night(levels[6].foremans_plan())
  expect pose_at(night, -prelude) == [0.0, 0.0]
  expect night.frames[0].pose[0] > 1.0
    and pose_at(night, -0.001)[0].is_near(night.frames[0].pose[0], 0.001)
  for tick, frame in night.frames { expect shot_at(night, F64(tick)).pose == frame.pose }
}

test "a fall from any site ends in the net, and not on the ground" {
  night = play_night(Plan(levels[each(0..levels.size)].site))
  for tick in night.last_tick()..night.last_tick() + 150 {
    expect shot_at(night, F64(tick)).figure.foot.y > 0.3
  }

  expect shot_at(night, end_time(night)).net_dip.y.is_near(0.3, 0.02)
}

test "on screen he keeps his pace between ticks, faces the way he goes, and stays by his footing" {
  night = play_night(levels[each(0..levels.size)].foremans_plan())
  for tick in 0..night.last_tick() {
    (frame, next) = (night.frames[tick], night.frames[tick + 1])
    for part in [0.0, 0.25, 0.75] {
      figure = shot_at(night, F64(tick) + part).figure
      x = F64(frame.foot.x) + F64(next.foot.x - frame.foot.x) * part
      expect figure.foot.x.is_near(x / 1000.0, 1e-9)
      expect figure.facing == if frame.walker.facing == :right { 1.0 } else { -1.0 }

      // His height is smoothed over five ticks each way, and no further.
      heights =
        night.frames[max(tick - 5, 0)..min(tick + 7, night.frames.size)].map(it => it.foot.y)
      shown = figure.foot.y * 1000.0
      expect heights.any(y => F64(y) < shown + 0.001) and heights.any(y => F64(y) > shown - 0.001)
    }
  }
}

test "between two ticks, a girder is shown on its way from one pose to the next" {
  night = play_night(levels[0].foremans_plan())
  for tick in 0..night.last_tick() {
    (from, to) = (night.frames[tick].pose[0], night.frames[tick + 1].pose[0])
    expect shot_at(night, F64(tick) + 0.25).pose[0].is_near(0.75 * from + 0.25 * to, 1e-9)
  }
}

// The net is 0.9 m up, and its mesh hangs 0.3 m below that. Once he's lying in it, it has sunk by
// 0.3 m under his back, which is 1.1 m from his feet, and he's 0.2 m above that.
fn expect_caught(built: Plan) {
  night = play_night(built)
  if night.ending is not :in_net(_) { return }
  var before = shot_at(night, 0.0)
  for half_tick in 0..=2 * (night.last_tick() + 150) {
    shot = shot_at(night, F64(half_tick) / 2.0)
    expect shot.figure.foot.y > 0.0 and 0.0 <= shot.net_dip.y < 0.6

    // He falls without a jump, and the net gives only under a man who's lying in it.
    is_falling = half_tick > 2 * night.last_tick()
    expect not is_falling or shot.figure.foot.distance(before.figure.foot) < 0.15
    expect shot.net_dip.y == 0.0 or shot.figure.lean == pi / 2.0
    before = shot
  }

  (lying, dip) = (before.figure, before.net_dip)
  expect lying.lean == pi / 2.0 and dip.x.is_near(lying.foot.x - 1.1 * lying.facing, 1e-9)
  expect dip.y.is_near(0.3, 0.02) and lying.foot.y.is_near(0.9 - dip.y + 0.2, 1e-9)
}

test "from any height, he ends lying on top of the net, and neither goes into the ground" {
  set_time_limit(120s)
  expect_caught(low_plan(each(2..=7), pivot_height: 200 + 15 * each(0..20)))
}

test "on a player's site, a fall ends on top of the net, and above the ground" (seed: u32) {
  set_time_limit(120s)
  expect_caught(homemade_plan(seed))
}

test "from 0.62 m or 1.02 m up he tips back into the net, which sinks by no more than 0.3 m" {
  (built, height, time, gap) =
    each((held_low_plan(5, 9, 5), 0.62, 7.5, 534), (held_low_plan(6, 10, 7), 1.02, 8.4, 443))
  night = play_night(built)
  last = F64(night.last_tick())
  expect shot_at(night, last).figure.foot.y.is_near(height, 0.005)
  expect (last / 60.0).is_near(time, 0.05)
  expect night.ending is :in_net(misstep) and gap_in_centimeters(misstep) == gap
  expect_caught(built)

  // A drop would have him on his back within 7 ticks, and tipping takes 20.
  expect shot_at(night, last + 10.0).figure.lean.is_near(pi / 4.0, 0.02)
  for tick in 0..=150 { expect shot_at(night, last + F64(tick)).net_dip.y <= 0.3 }
}
