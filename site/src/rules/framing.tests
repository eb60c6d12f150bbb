import ./change { Change, build, changed }
import ./levels { levels }
import ./layout { bucket_tops }
import ./night { play_night }
import ./plan { Mount }

fn hung(night: Size, first: Mount, second: Mount) -> Plan {
  build(levels[night - 1].site, [:hang(0, first), :hang(1, second)])
}

fn is_inside(inner: Rectangle, outer: Rectangle) -> Bool {
  inner.corners().all(it => outer.has(it))
}

// A bucket is 0.76 m across its rim, and 0.85 m from the top of its handle to its base.
fn buckets_drawn(built: Plan, night: Night, pose: [F64]) -> List<Rectangle> {
  bucket_tops(built, night.rig, pose).map(top => Rectangle {
    left: top.x - 0.38,
    right: top.x + 0.38,
    bottom: top.y - 0.85,
    top: top.y,
  })
}

test "the close-up keeps the gauge of a girder that's far from the gap" {
  built = hung(7, Mount { hanger: 0, notch: 4 }, Mount { hanger: 1, notch: 10 })
  night = play_night(built)
  (framing, last) = (frame_replay(built, night), night.frames[night.last_tick()])
  camera = framing.camera(built, night, F64(night.last_tick()))
  expect framing.gauges.size == 2
  expect framing.gauges.all(gauge => is_inside(gauge.place(night.rig, last.pose), camera))
}

test "the close-up keeps the whole of the bucket that caused the fall" {
  built = changed(levels[0].foremans_plan(), :fill(0, 13))
  night = play_night(built)
  camera = frame_replay(built, night).camera(built, night, F64(night.last_tick()))
  expect is_inside(buckets_drawn(built, night, night.frames[night.last_tick()].pose)[0], camera)
}
