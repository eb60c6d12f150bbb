import ./change { recipe }
import ./night { play_night }

test "the foreman's plan gets him to bed, and none of its steps was refused" {
  level = levels[each(0..levels.size)]
  expect recipe(level.foremans_plan()).size == level.answer.size
  expect play_night(level.foremans_plan()).ending == :in_bed
}

test "nobody gets across a bare site" {
  level = levels[each(0..levels.size)]
  expect play_night(Plan(level.site)).ending is :in_net(_)
}

test "his own weight swings every girder, on all nights but the last" {
  level = levels[each(0..levels.size - 1)]
  night = play_night(level.foremans_plan())
  for body in 0..night.rig.girders.size {
    start = night.frames[0].pose[body]
    expect night.frames.any(frame => (frame.pose[body] - start).abs() > 0.2)
  }
}

test "he covers 2 cm in every tick of every night, and his height never jumps" {
  frames = play_night(levels[each(0..levels.size)].foremans_plan()).frames
  for tick in 1..frames.size {
    moved = frames[tick].foot - frames[tick - 1].foot
    expect moved.x.abs().is_near(0.02, 1e-9) and moved.y.abs() <= 0.7
  }
}

test "no two levels share a saved game" {
  expect Set.of(levels.map(level => level.id)).size == levels.size
}
