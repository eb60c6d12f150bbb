import ./building { Landmark, Supplies, floor, pivot }
import ./plan { Hole, Refusal }
import ./samples { hang, hole }
import ./vector { xy }

// The gap is from 4 to 16, and the pivots are level with the floors.
const site = Site {
  blocks: [floor(0.0, 4.0, 5.0), floor(16.0, 20.0, 5.0)],
  hangers: [pivot(7.0, 4.9), pivot(12.0, 4.9)],
  supplies: Supplies { girders: [4, 5], buckets: 2, ropes: 1, bricks: 10 },
  door: Landmark { nth_floor: 0, x: 1.0 },
  bed: Landmark { nth_floor: 1, x: 18.0 },
}

fn hook(girder: Size, notch: Size) -> Hook { Hook { hole: hole(girder, notch) } }
fn tie(from: Size, to: Size) -> Tie { Tie { from: hole(from, 1), to: hole(to, 2) } }

fn rigged() -> Plan {
  build(site, [
    hang(0, 0, 4), hang(1, 1, 4), :add_bucket(hook(0, 0)), :fill(0, 3), :add_bucket(hook(1, 10)),
    :fill(1, 5), :add_tie(tie(0, 1)),
  ])
}

test "a hole is placed by its distance from the one that the girder hangs by" {
  expect rigged().place_of(Hole { girder: 1, notch: 10 }) == xy(15.0, 4.9)
  expect rigged().place_of(Hole { girder: 0, notch: 9 }) is none
  expect Plan(site).place_of(Hole { girder: 0, notch: 0 }) is none
}

test "a girder can't go through a floor or a girder, or share a pivot" {
  expect changed(rigged(), hang(0, 0, 6)) fails Refusal.no_room
  expect changed(rigged(), hang(0, 0, 2)) fails Refusal.no_room
  expect changed(rigged(), hang(0, 1, 4)) fails Refusal.hanger_taken
  expect changed(rigged(), hang(0, 0, 5)).buckets == rigged().buckets
}

test "a girder can't stick out past either side of the site" {
  edges = Plan(Site { ..site, hangers: [pivot(2.25, 8.0), pivot(17.75, 8.0)] })
  for hanger in 0..2 { expect changed(edges, hang(0, hanger, 4)) succeeds }
  expect changed(edges, hang(0, 0, 5)) fails Refusal.no_room
  expect changed(edges, hang(0, 1, 3)) fails Refusal.no_room
}

test "taking a girder down returns its buckets, bricks and ropes, and no others" {
  after = changed(rigged(), :take_down(0))
  expect (after.pile, after.spare_buckets(), after.spare_ropes()) == (5, 1, 1)
  expect after.buckets.map(bucket => bucket.bricks) == [5]
}

test "supplies run out" {
  expect changed(rigged(), :fill(0, 5)).pile == 0
  expect changed(rigged(), :fill(0, 6)) fails Refusal.no_bricks
  expect changed(rigged(), :fill(0, -1)) fails Refusal.empty_bucket
  expect changed(rigged(), :add_bucket(hook(0, 1))) fails Refusal.no_buckets
  expect changed(rigged(), :add_tie(tie(1, 0))) fails Refusal.no_ropes
  expect changed(rigged(), :move_bucket(0, Hook { ..hook(0, 0), column: 3 })) fails Refusal.no_ropes
}

test "two buckets can't share a hook, and a rope can't tie a girder to itself" {
  expect changed(rigged(), :move_bucket(0, hook(1, 10))) fails Refusal.hook_taken
  expect changed(rigged(), :move_tie(0, tie(1, 1))) fails Refusal.same_girder
}

test "after any changes, all that's attached is on a hung girder, and the plan can be rebuilt" (
  changes: List<Change>,
) {
  after = build(site, recipe(rigged()) + changes)
  expect after.buckets.all(bucket => after.place_of(bucket.hook.hole) is not none)
  expect after.ties.all(it => after.holes().has(it.from) and after.holes().has(it.to))
  expect build(site, recipe(after)) == after
}
