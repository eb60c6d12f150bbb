import ./levels { levels }
import ./night { play_night }

test "each girder's chart has its own balances, from the first tick to the last" {
  // He takes 814 ticks. He's on A from 3.75 m to 8.75 m, and on B from 11.75 m to 14.75 m.
  night = play_night(levels[3].foremans_plan())
  expect night.last_tick() == 814

  // So these are at 1.2, 3.2, 5.3, 7.3, 9.3, 11.4, 13.4, 15.4 and 17.5 m, and he weighs 70 kg.
  expect balance_history(night, 0, 8).map(it => it.backward.round())
    == [50.0, 50.0, 120.0, 120.0, 50.0, 50.0, 50.0, 50.0, 50.0]
  expect balance_history(night, 1, 8).map(it => it.backward.round())
    == [55.0, 55.0, 55.0, 55.0, 55.0, 55.0, 125.0, 55.0, 55.0]
}
