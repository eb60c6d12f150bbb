import ./levels { levels }
import ./night { play_night }
import ./plan { Plan }

test "the film opens on the plan, and shows the recorded pose at every tick" {
  night = play_night(levels[6].foremans_plan())
  expect pose_at(night, -prelude) == [0.0, 0.0]
  expect night.frames[0].pose[0] > 1.0
    and pose_at(night, -0.001)[0].is_near(night.frames[0].pose[0], 0.001)
  for tick, frame in night.frames { expect shot_at(night, F64(tick)).pose == frame.pose }
}

test "a fall from any site ends in the net, and not on the ground" {
  night = play_night(Plan(levels[each(0..levels.size)].site))
  for tick in night.last_tick()..night.last_tick() + 150 {
    expect shot_at(night, F64(tick)).figure.foot.y > 0.3
  }

  expect shot_at(night, end_time(night)).net_dip.y.is_near(0.3, 0.02)
}
