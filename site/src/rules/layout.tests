import ./change { Change, build }
import ./levels { levels }
import ./plan { Mount }
import ./samples { drawn_plan }

test "each bucket is drawn just where it can be grabbed" (seed: u32) {
  built = drawn_plan(seed)
  rig = Rig(built)
  for index, top in bucket_tops(built, rig, rig.level_pose()) {
    expect (top + bucket_drop).distance(bucket_middle(built, built.buckets[index].hook)) < 1e-9
  }
}

test "a counterweight that hangs lower stands on the ground when it has landed, and not under it" {
  built = build(levels[8].site, [
    :hang(0, Mount { hanger: 0, notch: 4 }),
    :add_bucket(Hook { hole: Hole { girder: 0, notch: 0 }, column: 20 }),
    :add_bucket(Hook { hole: Hole { girder: 0, notch: 1 }, column: 21 }),
  ])

  // A handle starts 3 m up, and a bucket is 0.85 m high.
  for (risen, expected) in [(1.0, 3.1), (0.0, 2.1), (-2.15, 0.85)] {
    expect bucket_tops(built, Rig(built), [0.0, 0.0, risen])[1].y.is_near(expected, 1e-9)
  }
}
