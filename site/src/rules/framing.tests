import ./change { Change, build, changed }
import ./film { end_time, shot_at }
import ./levels { levels }
import ./layout { bucket_tops }
import ./night { play_night }
import ./plan { Mount }
import ./samples { drawn_plan, homemade_plan, low_plan }

fn hung(night: Size, first: Mount, second: Mount) -> Plan {
  build(levels[night - 1].site, [:hang(0, first), :hang(1, second)])
}

fn is_inside(inner: Rectangle, outer: Rectangle) -> Bool {
  inner.corners().all(it => outer.has(it))
}

// A bucket is 0.76 m across its rim, and 0.85 m from the top of its handle to its base.
fn buckets_drawn(built: Plan, night: Night, pose: [F64]) -> List<Rectangle> {
  bucket_tops(built, night.rig, pose).map(top => Rectangle {
    left: top.x - 0.38,
    right: top.x + 0.38,
    bottom: top.y - 0.85,
    top: top.y,
  })
}

test "the close-up keeps the gauge of a girder that's far from the gap" {
  built = hung(7, Mount { hanger: 0, notch: 4 }, Mount { hanger: 1, notch: 10 })
  night = play_night(built)
  (framing, last) = (frame_replay(built, night), night.frames[night.last_tick()])
  camera = framing.camera(built, night, F64(night.last_tick()))
  expect framing.gauges.size == 2
  expect framing.gauges.all(gauge => is_inside(gauge.place(night.rig, last.pose), camera))
}

test "the close-up keeps the whole of the bucket that caused the fall" {
  built = changed(levels[0].foremans_plan(), :fill(0, 13))
  night = play_night(built)
  camera = frame_replay(built, night).camera(built, night, F64(night.last_tick()))
  expect is_inside(buckets_drawn(built, night, night.frames[night.last_tick()].pose)[0], camera)
}

// His cap trails 0.46 m behind him and is 1.8 m up, and his hands are 0.6 m ahead.
fn sleeper_drawn(night: Night, time: F64) -> Rectangle {
  figure = shot_at(night, time).figure
  centered(figure.foot + xy(0.07 * figure.facing, 0.9), xy(1.06, 1.8))
}

fn gap_dots(night: Night) -> List<Rectangle> {
  :in_net(misstep) = night.ending else return []
  (from, to) = gap_ends(misstep)
  [from, to].map(end => centered(end, xy(0.15, 0.15)))
}

fn expect_readable_replay(built: Plan) {
  night = play_night(built)
  framing = frame_replay(built, night)
  expect framing.gauges.size == night.rig.girders.size
  expect framing.tensions.size == night.rig.ropes.size

  // The slider reaches every moment of the night, and the film falls between ticks.
  for step in 0..=night.last_tick() / 2 {
    time = max(F64(night.last_tick()) - F64(step) * 2.1, 0.0)
    pose = shot_at(night, time).pose
    showing = if step == 0 { framing.panels() } else { framing.gauges + framing.tensions }
    panels = showing.map(panel => panel.place(night.rig, pose))
    (buckets, sleeper) = (buckets_drawn(built, night, pose), sleeper_drawn(night, time))

    camera = framing.camera(built, night, time)
    expect camera.size().x.is_near(1.6 * camera.size().y, 1e-9)
    for thing in panels + buckets + gap_dots(night) + [sleeper] { expect is_inside(thing, camera) }

    // Nothing that has a figure on it is ever covered by a gauge or a label. Nor is the misstep.
    misstep = if step == 0 and night.ending is :in_net(_) {
      gap_dots(night) + [sleeper]
    } else {
      []
    }

    for index, panel in panels {
      for other in panels[..index] + buckets + misstep { expect not panel.overlaps(other) }
    }
  }
}

test "any replay keeps him, the gap and every figure in the picture, and covers no figure" (
  seed: u32,
) {
  set_time_limit(120s)
  expect_readable_replay(drawn_plan(seed))
}

test "on a player's site, a replay keeps everything in the picture, and covers no figure" (
  seed: u32,
) {
  set_time_limit(120s)
  expect_readable_replay(homemade_plan(seed))
}

test "the camera still closes in where it can, and otherwise stays on the whole site" {
  (bare, won) = (Plan(levels[2].site), levels[0].foremans_plan())
  fall = play_night(bare)
  close_up = frame_replay(bare, fall).camera(bare, fall, F64(fall.last_tick()))
  expect close_up.size().x.is_near(20.0 / 1.7, 1e-9)

  walk = play_night(won)
  for tick in 0..=walk.last_tick() by 50 {
    camera = frame_replay(won, walk).camera(won, walk, F64(tick))
    expect camera.center().distance(xy(10.0, 4.65)) < 1e-9 and camera.size().x == 20.0
  }
}

test "the foreman's replays can be read" {
  expect_readable_replay(levels[each(0..levels.size)].foremans_plan())
}

test "after a low fall, the replay's last picture has all of him lying in the net, uncovered" {
  built = low_plan(each(4..=7))
  expect_readable_replay(built)

  night = play_night(built)
  (framing, foot) = (frame_replay(built, night), shot_at(night, end_time(night)).figure.foot)
  lying = Rectangle { left: foot.x - 2.7, right: foot.x, bottom: foot.y - 0.68, top: foot.y + 0.85 }
  expect is_inside(lying, framing.camera(built, night, F64(night.last_tick())))
  pose = night.frames[night.last_tick()].pose
  expect framing.panels().all(panel => not panel.place(night.rig, pose).overlaps(lying))
}
