import random
import ./blueprint { Delivery, Piece, starting_blueprint }
import ./change { build, changed, recipe }
import ./choices { mounts_for }
import ./levels { levels }
import ./samples { Pick, any_plan, fullest_delivery, hang, hole, homemade_plan, new_site_with }

// On this site, a 5 m girder runs from 3.75 to 8.75 at a height of 7.3, and a 3 m one from 11.75 to
// 14.75 at 3.3. They're tied at 7.25 and 12.25, and a bucket with two bricks hangs at 14.25.
fn rigged() -> Plan { levels[3].foremans_plan() }
fn bare() -> Plan { Plan(levels[3].site) }

test "the yard offers only what's left in it" {
  expect target_at(bare(), yard_buckets) == :part(:bucket(none))
  expect target_at(bare(), yard_ropes) == :part(:coil)
  expect target_at(bare(), xy(1.2, -1.0)) is some(:part(:girder(1, grip)))
    and grip.distance(xy(0.0, 0.04)) < 1e-9
  expect [yard_buckets, yard_ropes, xy(1.2, -1.0)].all(it => target_at(rigged(), it) is none)
}

test "a knot, a bucket and its buttons are picked before the girder that they're on" {
  expect target_at(rigged(), xy(7.25, 7.3)) == :part(:rope_end(hole(1, 1), 0))
  expect target_at(rigged(), xy(6.75, 7.3)) == :part(:girder(0, xy(3.0, 0.0)))
  expect target_at(rigged(), xy(14.25, 2.9)) == :part(:bucket(0))
  expect target_at(rigged(), xy(13.6, 2.7)) == :button(:fill(0, 1))
  expect target_at(rigged(), xy(14.9, 2.7)) == :button(:fill(0, 3))
}

test "a girder slides to the nearest hole that fits, anywhere along a hoist" {
  centered = Drop.make(:hang(0, Mount { hanger: 0, notch: 5 }))
  expect drop_at(bare(), :girder(0, xy(2.5, 0.0)), xy(5.2, 7.5)) == centered
  expect drop_at(bare(), :girder(0, xy(2.5, 0.0)), xy(6.3, 5.0)) == centered
  expect drop_at(bare(), :girder(0, xy(2.5, 0.0)), xy(6.3, 2.0)) == :put_back
}

test "a rope goes to a hole, and then to another girder or to a counterweight" {
  hung = changed(changed(rigged(), :remove_tie(0)), :remove_bucket(0))
  loose = Held.rope_end(hole(0, 0), none)
  expect drop_at(hung, :coil, xy(3.8, 7.2)) == :keep_holding(loose)
  expect drop_at(hung, :coil, xy(10.0, 9.0)) == :put_back
  expect drop_at(hung, loose, xy(14.7, 3.3))
    == :make(:add_tie(Tie { from: hole(0, 0), to: hole(1, 6) }))
  expect drop_at(hung, loose, xy(10.0, 9.0))
    == :make(:add_bucket(Hook { hole: hole(0, 0), column: 20 }))
}

test "whatever is dropped in the yard comes off the site" {
  expect drop_at(rigged(), :girder(1, xy(0.0, 0.0)), xy(5.0, -1.0)) == :make(:take_down(1))
  expect drop_at(rigged(), :bucket(0), xy(5.0, -1.0)) == :make(:remove_bucket(0))
  expect drop_at(rigged(), :rope_end(hole(1, 1), 0), xy(5.0, -1.0)) == :make(:remove_tie(0))
  expect drop_at(rigged(), :brick, xy(5.0, -1.0)) == :put_back
}

// Points up to 0.42 m each way from a place, which is about as far as a hand misses by.
fn around(place: Vector) -> List<Vector> {
  List.filled_by(15 * 15, at => place + xy(F64(at % 15 - 7), F64(at / 15 - 7)) * 0.06)
}

// Night 9 has the most parts, so its plans are the most crowded.
fn crowded(picks: [Pick; 16]) -> Plan { any_plan(levels[8], picks) }

test "a brick goes into the bucket that it's dropped nearest to" (picks: [Pick; 16]) {
  built = build(levels[8].site, recipe(crowded(picks)).filter(change => change is not :fill(_, _)))
  middles = built.buckets.map(bucket => bucket_middle(built, bucket.hook))
  for point in middles.flat_map(middle => around(middle)) {
    :make(:fill(index, 1)) = drop_at(built, :brick, point) else panic("it missed every bucket")
    expect middles.all(other => middles[index].distance(point) <= other.distance(point))
  }
}

// The buttons are discs of 0.23 m, drawn over everything else, and in the order of their buckets.
fn button_drawn_at(built: Plan, point: Vector) -> Change? {
  var topmost: Change? = none
  for index, bucket in built.buckets {
    for step in [-1, 1] {
      center = bucket_middle(built, bucket.hook) + xy(0.68 * F64(step), 0.0)
      if center.distance(point) <= 0.23 { topmost = :fill(index, bucket.bricks + step) }
    }
  }

  topmost
}

test "a press on a button goes to the button that shows there" (picks: [Pick; 16]) {
  built = crowded(picks)
  for bucket in built.buckets {
    for side in [-0.68, 0.68] {
      for point in around(bucket_middle(built, bucket.hook) + xy(side, 0.0)) {
        drawn = button_drawn_at(built, point) else continue
        expect target_at(built, point) == :button(drawn)
      }
    }
  }
}

test "every bucket can be picked up and filled" (picks: [Pick; 16]) {
  built = crowded(picks)
  for index, bucket in built.buckets {
    middle = bucket_middle(built, bucket.hook)
    expect around(middle).any(point => target_at(built, point) == :part(:bucket(index)))
    expect drop_at(built, :brick, middle) == :make(:fill(index, bucket.bricks + 1))
  }
}

// Points all over a bucket's number, which is up to 0.5 m wide and 0.3 m high.
fn on_number(middle: Vector) -> List<Vector> {
  List.filled_by(11 * 7, at => middle + xy(F64(at % 11 - 5), F64(at / 11 - 3)) * 0.05)
}

test "buckets on neighboring holes have nothing over their numbers" {
  built = build(
    levels[4].site,
    levels[4].answer
      + [Change.add_bucket(Hook { hole: hole(0, 0) }), :add_bucket(Hook { hole: hole(0, 1) })],
  )
  for index, bucket in built.buckets {
    for point in on_number(bucket_middle(built, bucket.hook)) {
      expect target_at(built, point) == :part(:bucket(index))
    }
  }
}

// The buckets that any level allows, all near one spot, so that they're sure to crowd each other.
fn huddled(level: Pick, picks: [Pick; 16]) -> Plan {
  bare_girders =
    recipe(any_plan(levels[level % levels.size], picks)).filter(it => it is :hang(_, _))
  var built = build(levels[level % levels.size].site, bare_girders)
  spot = xy(F64(picks[3] % 20), 0.0)
  holes = built.holes().sorted_by(it => (hole_place(built, it).x - spot.x).abs())
  for index in 0..3 {
    column: Column? = if picks[7 + index] % 2 == 0 {
      none
    } else {
      column_at(spot + xy(F64(picks[4 + index] % 3) / 2.0, 0.0))
    }

    hook = Hook { hole: holes[picks[10 + index] % 5], column }
    built = changed(built, :add_bucket(hook)) catch _ { continue }
  }

  built
}

test "however buckets crowd, each shows its number and has two buttons that are plainly its own" (
  level: Pick,
  picks: [Pick; 16],
) {
  expect_buckets_apart(huddled(if level % 2 == 0 { 8 } else { level / 2 }, picks))
}

fn expect_buckets_apart(built: Plan) {
  middles = built.buckets.map(bucket => bucket_middle(built, bucket.hook))
  for index, middle in middles {
    others = middles[..index] + middles[index + 1..]

    // A bucket is 0.7 m wide and 0.85 m high with its handle, and it stays above the ground.
    expect middle.y > 0.27
    expect others.all(
      other => (other.x - middle.x).abs() > 0.7 or (other.y - middle.y).abs() > 0.85
    )
    for point in on_number(middle) { expect target_at(built, point) is not some(:button(_)) }

    for step in [-1, 1] {
      button = middle + xy(0.68 * F64(step), 0.0)
      expect others.all(other => other.distance(button) > 0.89)

      // A finger is less exact than a mouse, so even a near miss mustn't fill another bucket.
      for point in around(button).filter(it => it.distance(button) < 0.31) {
        pressed = target_at(built, point)
        is_its_own = pressed == :button(:fill(index, built.buckets[index].bricks + step))
        expect is_its_own or (point.distance(button) > 0.23 and pressed is not some(:button(_)))
      }
    }
  }
}

// Takes hold of every part on the site from all around it, and lets go without moving.
fn expect_parts_stay(built: Plan) {
  places = built.holes().map(it => hole_place(built, it))
    + built.buckets.map(it => bucket_middle(built, it.hook))
  for point in places.flat_map(place => around(place)) {
    some(:part(held)) = target_at(built, point) else continue
    match drop_at(built, held, point) {
      :make(change) => expect changed(built, change) == built
      other => expect other == :put_back
    }
  }
}

test "picking a part up and putting it straight down leaves it where it was" {
  expect_parts_stay(levels[each(0..levels.size)].foremans_plan())
}

test "on any plan, a part that's put straight down stays where it was" (
  level: Pick,
  picks: [Pick; 16],
) {
  set_time_limit(120s)
  expect_parts_stay(any_plan(levels[level % levels.size], picks))
}

test "a girder from the yard hangs just where it's held, for every way that it could hang" {
  night = each(0..levels.size)
  empty = Plan(levels[night].site)
  for number in 0..empty.mounts.size {
    some(:part(held)) = target_at(empty, girder_axis(empty, number).from) else panic("it's hidden")
    for mount in mounts_for(empty, number) {
      left_end = girder_axis(changed(empty, :hang(number, mount)), number).from

      // On night 9, B reaches from the hoist to either pivot, so the one by the pointer gets it.
      is_on_both = night == 8 and number == 1 and mount.hanger > 0 and mount.notch == 10
      wanted = if is_on_both { Mount { hanger: mount.hanger - 1, notch: 0 } } else { mount }
      expect drop_at(empty, held, left_end) == :make(:hang(number, wanted))
      if is_on_both {
        by_right_end = drop_at(empty, :girder(1, xy(5.0, 0.0)), left_end + xy(5.0, 0.0))
        expect by_right_end == :make(:hang(1, mount))
      }
    }
  }
}

test "in the fullest yard, every part can be picked up wherever it's drawn" {
  built = Plan(new_site_with([], delivery: fullest_delivery).site())
  for girder in 0..4 {
    axis = girder_axis(built, girder)
    expect -1.45 < axis.from.y < -0.2
    for along in [0.0, 0.5, 1.0] {
      for edge in [xy(0.0, -0.12), xy(0.0, 0.12)] {
        expect target_at(built, axis.from.toward(axis.to, along) + edge)
            is some(:part(:girder(number, _)))
          and number == girder
      }
    }
  }

  for aside in [-0.35, 0.0, 0.35] {
    for x in [10.1, 10.9, 11.7, 12.5] {
      expect target_at(built, xy(x + aside, -0.7)) == :part(:bucket(none))
    }

    for x in [13.5, 14.3, 15.1] {
      expect target_at(built, xy(x + aside, -0.65)) == :part(:coil)
    }

    expect target_at(built, xy(17.6 + aside, -0.2)) == :part(:brick)
  }
}

test "four buckets that crowd a low girder all stay out of the ground" (
  picks: [Pick; 4],
  at: Pick,
) {
  x = 10 + 5 * (at % 237)
  var built =
    build(new_site_with([:pivot(x, 200)], delivery: fullest_delivery).site(), [hang(0, 0, 0)])
  for pick in picks {
    column: Column? = if pick % 3 == 0 { 1 + x / 50 + pick / 3 % 3 } else { none }
    built = changed(built, :add_bucket(Hook { hole: hole(0, pick / 9 % 6), column })) catch _ {
      continue
    }
  }

  expect_buckets_apart(built)
  for index, bucket in built.buckets {
    expect drop_at(built, :brick, bucket_middle(built, bucket.hook)) == :make(:fill(index, 1))
  }
}

test "on a player's site too, buckets keep apart" (seed: u32) {
  expect_buckets_apart(homemade_plan(seed))
}

// Four pivots and hoists, so close that a girder often reaches across several. Some are taken.
fn thicket(edit dice: random.Rng) -> Plan {
  hangers = List.filled_by(4, _ => {
    (x, y) = (700 + 5 * dice.below(120), 600 + 5 * dice.below(20))
    if dice.below(2) == 0 { Piece.pivot(x, y) } else { :hoist(x, y, 200, 800) }
  })

  var built = Plan(new_site_with(hangers, delivery: fullest_delivery).site())
  for girder in 0..4 {
    mounts = mounts_for(built, girder)
    if mounts.is_empty() or dice.below(2) == 0 { continue }
    built = changed(built, :hang(girder, mounts[dice.below(mounts.size)]))
  }

  built
}

fn centimeters(length: F64) -> Int { (length * 100.0).round().to_int_clamped() }

// A girder of 8 m is drawn 10 cm past its end holes.
fn lies_over(left: Vector, hanger: Hanger) -> Bool {
  -10 <= centimeters(hanger.at.x - left.x) <= 810 and centimeters(hanger.at.y - left.y).abs() <= 30
}

test "a girder stays on its hanger while it's over that, or else takes the nearest free one under it" (
  seed: u32,
) {
  var dice = random.new(seed)
  built = thicket(edit dice)
  hangers = built.site.hangers
  for _ in 0..200 {
    (number, grip) = (dice.below(4), xy(F64(dice.below(801)), F64(dice.below(41) - 20)) / 100.0)
    left = xy(F64(dice.below(280)), F64(110 + dice.below(40))) * 0.05
    under = [0, 1, 2, 3].filter(it => lies_over(left, hangers[it]))
    free = under.filter(it => not built.mounts.any(mount => mount?.hanger == it))
    dropped = drop_at(built, :girder(number, grip), left + grip)
    if built.mounts[number] is some(own) and under.has(own.hanger) {
      expect dropped is :make(:hang(_, mount)) and mount.hanger == own.hanger
    } else if not free.is_empty() {
      :make(:hang(_, mount)) = dropped else panic("it wasn't hung")
      reach = hangers[mount.hanger].at.distance(left + grip)
      expect free.has(mount.hanger)
      expect free.all(it => reach <= hangers[it].at.distance(left + grip))
    }
  }
}

test "on a player's site, a girder can be dragged to hang in every way that the list offers" (
  seed: u32,
) {
  built = homemade_plan(seed)
  for number in 0..built.mounts.size {
    spare = changed(built, :take_down(number))
    for mount in mounts_for(spare, number) {
      for miss in [-0.3, -0.05, 0.0, 0.05, 0.3] {
        point = spare.site.hangers[mount.hanger].at + xy(0.0, miss)
        if spare.site.hangers.count(it => it.at.distance(point) < miss.abs() + 0.001) > 1 {
          continue
        }

        held = Held.girder(number, xy(F64(mount.notch) * 0.5, 0.0))
        expect drop_at(spare, held, point) == :make(:hang(number, mount))
      }
    }
  }
}

test "with no free hanger under it, a girder goes to the nearest, even to be refused there" {
  hangers: List<Piece> = [:pivot(1000, 700), :hoist(1200, 600, 200, 800)]
  empty = Plan(new_site_with(hangers, delivery: fullest_delivery).site())
  held = Held.girder(0, xy(4.0, 0.0))
  on_hoist = Drop.make(:hang(0, Mount { hanger: 1, notch: 12 }))
  expect drop_at(empty, held, xy(10.0, 7.31)) == on_hoist

  taken = changed(empty, :hang(1, Mount { hanger: 0, notch: 8 }))
  expect drop_at(taken, held, xy(10.0, 7.1)) == on_hoist
  expect drop_at(taken, held, xy(7.0, 7.1)) == :make(:hang(0, Mount { hanger: 0, notch: 14 }))
}
