import ./rules/blueprint { starting_blueprint }
import ./rules/building { floor, wall }
import ./rules/change { build, changed }
import ./rules/film { shot_at }
import ./rules/geometry { tops }
import ./rules/levels { levels }
import ./rules/night { play_night }
import ./rules/plan { Hook }
import ./rules/samples { drawn_plan }

fn explain(built: Plan) -> Text { explanation(built.site, play_night(built)) }

test "a length keeps both of its decimals" {
  expect [cm_to_text(5), cm_to_text(70), cm_to_text(1206)] == ["0.05 m", "0.70 m", "12.06 m"]
}

test "a girder whose near end is in the air is named as the nearest footing" {
  // The girder lies 0.41 radians down, which lifts the top of its left end to (6.46, 7.29).
  expect explain(changed(levels[0].foremans_plan(), :fill(0, 0)))
    == "At 2.9 s he walked off a floor. The nearest footing was girder A, 0.46 m ahead and 0.79 m up."
}

test "a girder is named by its letter, even if those before it are in the yard" {
  built = changed(levels[4].foremans_plan(), :take_down(0))
  expect explain(built).contains("girder B. The nearest footing was a floor")
}

test "a gap that he meets on his way back from a wall is still said to be ahead of him" {
  site = Site {
    ..levels[0].site,
    blocks: [floor(2.0, 6.0, 6.5), floor(0.0, 1.0, 6.0), wall(4.0, 6.5, 8.5)],
  }

  expect explain(Plan(site))
    == "At 1.9 s he walked off a floor. The nearest footing was a floor, 1.00 m ahead and 0.50 m down."
}

test "a fall past a floor says that the drop was too far, and that he went off the front" {
  expect explain(changed(levels[0].foremans_plan(), :fill(0, 13)))
    == "At 8.1 s he walked off girder A. The nearest footing was a floor, 0.02 m ahead and 1.64 m down. The drop was too far to step down, so he toppled off the front, past the floor."
}

test "a slip is told apart from a step off the end" {
  // The short girder has only just got steep when he reaches its end.
  short = changed(Plan(levels[8].site), :hang(0, Mount { hanger: 0, notch: 4 }))
  expect explain(short).contains("walked off girder A")

  held_level = Hook { hole: Hole { girder: 1, notch: 0 } }
  long = build(levels[8].site, [
    :hang(1, Mount { hanger: 0, notch: 4 }),
    :add_bucket(held_level),
    :fill(0, 1),
  ])
  expect explain(long).contains("slipped on the steep slope of girder B")
}

test "a girder that never sinks leaves him pacing until morning" {
  built = changed(
    changed(
      levels[2].foremans_plan(),
      :move_bucket(0, Hook { hole: Hole { girder: 0, notch: 16 } }),
    ),
    :fill(0, 16),
  )
  expect explain(built) == "After 90.0 s he was still pacing between the walls."
}

test "a star is for matching the foreman or beating him" {
  expect against_par(4, 5) == "★ You used 4 bricks, and the foreman needs 5. Don't tell him."
  expect against_par(1, 1) == "★ You used 1 brick, just as the foreman does."
  expect against_par(1, 0) == "You used 1 brick. For a star, match the foreman's 0."
}

// Follows his foot down the film, and returns how many floors and girders it went by.
fn expect_no_fall_through(built: Plan) -> Int {
  night = play_night(built)
  :in_net(misstep) = night.ending else return 0
  (words, floors) = (explanation(built.site, night), built.site.blocks_of(:floor).size)
  figures = List.filled_by(100, tick => shot_at(night, F64(night.last_tick() + tick)).figure)
  var passed = 0, is_near_any = false
  for surface, top in tops(built, night.frames[night.last_tick()].pose) {
    if surface == misstep.from.surface { continue }
    along = top.to - top.from
    for tick in 1..figures.size {
      (before, after) = (figures[tick - 1].foot, figures[tick].foot)
      if before.y < 1.1
          or along.cross(before - top.from) < -0.01
          or along.cross(after - top.from) > 0.01 {
        continue
      }

      is_near_any = is_near_any or top.from.x - 0.03 < after.x < top.to.x + 0.03
      if along.cross(before - top.from) < 0.01 or along.cross(after - top.from) > -0.01 { continue }
      if not (top.from.x + 0.03 < after.x < top.to.x - 0.03) { continue }

      passed += 1
      name = if surface < floors {
        "the floor"
      } else {
        "girder {girder_letter(night.rig.girders[surface - floors].number)}"
      }

      expect (words.cut_text("toppled off the front, past ").1 else "").contains(name)
      if along.y.abs() < 0.59 * along.x {
        expect words.contains("too far to step down") and figures[tick].out_front > 0.95
      }
    }
  }

  expect is_near_any or not words.contains("toppled")
  passed
}

test "on any plan, he's out in front of whatever he falls past, and the verdict says so" (
  seed: u32,
) {
  _ = expect_no_fall_through(drawn_plan(seed))
}

test "the drawn plans do have him fall past things" {
  expect List.filled_by(40, seed => expect_no_fall_through(drawn_plan(u32(seed)))).sum() >= 5
}

test "the advice asks for no part that wasn't delivered, or that has nowhere to hang" {
  expect planning_advice(Plan(starting_blueprint().site()))
    == "There's nothing to hang. When you're ready, let him walk."

  var site = copy levels[0].site
  (site.supplies.girders, site.supplies.buckets) = ([6, 6], 0)
  expect planning_advice(build(site, levels[0].answer))
    == "When you're ready, let him walk. There's a net."
}
