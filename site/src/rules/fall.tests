import ./film { end_time, shot_at }
import ./levels { levels }
import ./night { gap_in_centimeters, play_night }
import ./plan { Plan }
import ./samples { held_low_plan, homemade_plan, low_plan }

test "a fall from any site ends in the net, and not on the ground" {
  night = play_night(Plan(levels[each(0..levels.size)].site))
  for tick in night.last_tick()..night.last_tick() + 150 {
    expect shot_at(night, F64(tick)).figure.foot.y > 0.3
  }

  expect shot_at(night, end_time(night)).net_dip.y.is_near(0.3, 0.02)
}

// The net is 0.9 m up, and its mesh hangs 0.3 m below that. Once he's lying in it, it has sunk by
// 0.3 m under his back, which is 1.1 m from his feet, and he's 0.2 m above that.
fn expect_caught(built: Plan) {
  night = play_night(built)
  if night.ending is not :in_net(_) { return }
  var before = shot_at(night, 0.0)
  for half_tick in 0..=2 * (night.last_tick() + 150) {
    shot = shot_at(night, F64(half_tick) / 2.0)
    expect shot.figure.foot.y > 0.0 and 0.0 <= shot.net_dip.y < 0.6

    // He falls without a jump, and the net gives only under a man who's lying in it.
    is_falling = half_tick > 2 * night.last_tick()
    expect not is_falling or shot.figure.foot.distance(before.figure.foot) < 0.15
    expect shot.net_dip.y == 0.0 or shot.figure.lean == pi / 2.0
    before = shot
  }

  (lying, dip) = (before.figure, before.net_dip)
  expect lying.lean == pi / 2.0 and dip.x.is_near(lying.foot.x - 1.1 * lying.facing, 1e-9)
  expect dip.y.is_near(0.3, 0.02) and lying.foot.y.is_near(0.9 - dip.y + 0.2, 1e-9)
}

test "from any height, he ends lying on top of the net, and neither goes into the ground" {
  set_time_limit(120s)
  expect_caught(low_plan(each(2..=7), pivot_height: 200 + 15 * each(0..20)))
}

test "on a player's site, a fall ends on top of the net, and above the ground" (seed: u32) {
  set_time_limit(120s)
  expect_caught(homemade_plan(seed))
}

test "from 0.62 m or 1.02 m up he tips back into the net, which sinks by no more than 0.3 m" {
  (built, height, time, gap) =
    each((held_low_plan(5, 9, 5), 0.62, 7.5, 534), (held_low_plan(6, 10, 7), 1.02, 8.4, 443))
  night = play_night(built)
  last = F64(night.last_tick())
  expect shot_at(night, last).figure.foot.y.is_near(height, 0.005)
  expect (last / 60.0).is_near(time, 0.05)
  expect night.ending is :in_net(misstep) and gap_in_centimeters(misstep) == gap
  expect_caught(built)

  // A drop would have him on his back within 7 ticks, and tipping takes 20.
  expect shot_at(night, last + 10.0).figure.lean.is_near(pi / 4.0, 0.02)
  for tick in 0..=150 { expect shot_at(night, last + F64(tick)).net_dip.y <= 0.3 }
}
