import ./change { recipe }
import ./constraints { find_constraints }
import ./night { Night, gap_in_centimeters, place_of, play_night }
import ./replay { gap_ends }
import ./samples { Pick, any_plan, drawn_plan }
import ./vector { Segment, Vector, xy }

test "the foreman's plan gets him to bed, and none of its steps was refused" {
  level = levels[each(0..levels.size)]
  expect recipe(level.foremans_plan()).size == level.answer.size
  expect play_night(level.foremans_plan()).ending == :in_bed
}

// The last tick, and the gap in centimeters if there was one.
fn outcome(built: Plan) -> (Int, Int?) {
  night = play_night(built)
  :in_net(misstep) = night.ending else return (night.last_tick(), none)
  (night.last_tick(), gap_in_centimeters(misstep))
}

// These figures were recorded from the game, since people have saved plans that rely on them.
test "plans end as they always have, at the same moment and with the same gap" {
  expect levels.map(level => outcome(level.foremans_plan()).0)
    == [674, 649, 1164, 814, 829, 804, 814, 1344, 874]

  recorded: List<(Int, Int?)> = [
    (804, none), (115, 191), (175, 103), (814, none), (175, 220), (175, 220), (415, 164),
    (115, 191), (175, 81), (5400, none), (50, none), (5400, none), (175, 220), (942, 84),
    (327, 182), (106, none), (100, 875), (804, none), (327, 192), (292, 192), (115, 143),
    (175, 181), (116, none), (280, none), (1344, none), (100, 203), (175, 220), (175, 220),
    (175, 471), (277, 126),
  ]
  for seed, ending in recorded { expect outcome(drawn_plan(u32(seed))) == ending }
}

test "nobody gets across a bare site" {
  level = levels[each(0..levels.size)]
  expect play_night(Plan(level.site)).ending is :in_net(_)
}

test "his own weight swings every girder, on all nights but the last" {
  level = levels[each(0..levels.size - 1)]
  night = play_night(level.foremans_plan())
  for body in 0..night.rig.girders.size {
    start = night.frames[0].pose[body]
    expect night.frames.any(frame => (frame.pose[body] - start).abs() > 0.2)
  }
}

test "he covers 2 cm in every tick of every night, and his height never jumps" {
  frames = play_night(levels[each(0..levels.size)].foremans_plan()).frames
  for tick in 1..frames.size {
    moved = place_of(frames[tick].foot) - place_of(frames[tick - 1].foot)
    expect moved.x.abs().is_near(0.02, 1e-9) and moved.y.abs() <= 0.7
  }
}

test "no two levels share a saved game" {
  expect Set.of(levels.map(level => level.id)).size == levels.size
}

test "the balances that a night opens with are at rest, and have no jolt from settling in them" {
  // The drawbridge hangs on its rope alone, so its two sides have to be equal.
  drawbridge = play_night(levels[7].foremans_plan()).frames[0].balances[2]
  expect drawbridge.net().abs() < 0.01
}

// How far a point is from the nearest floor or girder, as they're drawn.
fn distance_to_footing(site: Site, night: Night, tick: Int, point: Vector) -> F64 {
  var tops = site.blocks_of(:floor)
    .map(it => Segment { from: xy(it.left, it.top), to: xy(it.right, it.top) })
  for body in 0..night.rig.girders.size { tops.push(night.rig.top(night.frames[tick].pose, body)) }
  tops.map(top => top.nearest_to(point).distance(point)).min_by(it => it) else panic("no floors")
}

fn expect_fair_night(built: Plan) {
  night = play_night(built)
  for tick, frame in night.frames {
    expect distance_to_footing(built.site, night, tick, place_of(frame.foot)) <= 0.7
    expect find_constraints(night.rig, frame.pose).all(it => it.gap > -0.005)
    for body in 0..night.rig.girders.size {
      axis = night.rig.axis(frame.pose, body)
      expect min(axis.from.y, axis.to.y) > 0.0
    }
  }

  :in_net(misstep) = night.ending else return
  (from, to) = gap_ends(misstep)
  for end in [from, to] {
    expect distance_to_footing(built.site, night, night.last_tick(), end) < 0.03
  }
}

test "however a night is rigged, he stays by the steel, nothing sinks, and the gap's ends are real" (
  level: Pick,
  picks: [Pick; 16],
) {
  expect_fair_night(any_plan(levels[level % levels.size], picks))
}

test "a long girder on a low pivot stops at the ground" {
  expect_fair_night(build(levels[7].site, [hang(0, 2, 0)]))
}
