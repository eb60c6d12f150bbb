import random
import ./blueprint { Stock, blueprint_of }
import ./change { recipe }
import ./geometry { clearances, hung_girders }
import ./levels { levels }
import ./night { play_night }
import ./plan { Hole, Hook, Mount }
import ./samples { copy_of_night, drawn_blueprint, drawn_piece, drawn_rigging }

// A copy of a night, which has been won with the foreman's plan.
fn won_copy(night: Size) -> Project {
  var project = copy_of_night(night)
  project.note_win(copy project.plan)
  project
}

fn hung(project: Project) -> List<Bool> { project.plan.mounts.map(it => it is not none) }
fn best_bricks(project: Project) -> Int? { project.best.map(it => it.bricks_used()) }

test "the win with the fewest bricks is kept, and the earliest on a tie" {
  var project = copy_of_night(1)
  for (bricks, fewest) in [(5, 5), (3, 3), (4, 3)] {
    project.note_win(project.after(:fill(0, bricks)).plan)
    expect best_bricks(project) == fewest
  }

  first = copy project.best
  project.note_win(project.after(:move_bucket(0, Hook { hole: Hole { girder: 0, notch: 1 } })).plan)
  expect project.best == first
}

test "a new title keeps the win, and a new height calls for another but keeps the plan" {
  project = won_copy(1)
  expect best_bricks(project.retitled("Another")) == 3
  expect project.retitled("") fails Flaw.bad_title
  expect project.revised(:shift(1, 0, 0)) == project

  var raised = project.revised(:shift(1, 0, 80))
  expect raised.best is none and recipe(raised.plan) == levels[0].answer
  raised.note_win(project.plan)
  expect raised.best is none and raised.revised(:shift(1, 0, -80)).best is none
}

test "what the plan is using can't be withdrawn, but what it isn't can" {
  expect won_copy(1).revised(:deliver(:bricks, 2)) fails Objection.in_use(:bricks)
  expect won_copy(1).revised(:deliver(:buckets, 0)) fails Objection.in_use(:buckets)
  expect won_copy(1).revised(:remove_girder(0)) fails Objection.in_use(:girder)
  expect won_copy(each(2, 4)).revised(:deliver(:ropes, 0)) fails Objection.in_use(:ropes)
  expect won_copy(8).revised(:resize_girder(2, 4)) fails Objection.in_use(:hole)
  expect won_copy(1).revised(:deliver(:bricks, 3)).plan.pile == 0
  expect hung(won_copy(1).revised(:resize_girder(0, 2))) == [true]
}

test "a girder moves with its pivot, and comes down with its bucket once it doesn't fit" {
  moved = won_copy(1).revised(:shift(3, 25, 0)).plan
  expect moved.place_of(Hole { girder: 0, notch: 0 })?.x == 6.5 and moved.pile == 11

  jammed = won_copy(1).revised(:shift(3, -25, 0))
  expect hung(jammed) == [false] and jammed.plan.buckets.is_empty() and jammed.plan.pile == 14
}

test "a girder that's cut short of the hole that it hangs by comes down" {
  expect hung(won_copy(3).revised(:resize_girder(0, 4))) == [false]
}

test "removing a pivot takes down its own girder, and leaves the others just where they were" {
  before = won_copy(8)
  expect play_night(before.plan).last_tick() == 1344
  after = before.revised(:remove(5)).plan
  expect after.mounts[0] is none and after.ties == before.plan.ties and after.pile == 8
  expect after.buckets == before.plan.buckets[1..]
  for hole in after.holes() { expect after.place_of(hole) == before.plan.place_of(hole) }
}

test "of two girders that collide, the one that changed goes, whichever was hung first" {
  // On night 9, A ends at 7.25 m, B runs from 7.5 to 12.5, and C starts at 12.75.
  expect hung(won_copy(9).revised(:shift(4, 10, 0))) == [false, true, true]
  expect hung(won_copy(9).revised(:shift(5, -10, 0))) == [true, false, true]
  expect hung(won_copy(9).revised(:shift(5, 10, 0))) == [true, false, true]
  expect hung(won_copy(9).revised(:resize_girder(0, 5))) == [false, true, true]
}

test "when a spare girder leaves the delivery, the later ones keep their buckets and ropes" {
  after = won_copy(8).after(:take_down(0)).revised(:remove_girder(0)).plan
  expect after.mounts == [some(Mount { hanger: 1, notch: 4 }), some(Mount { hanger: 2, notch: 0 })]
  expect after.buckets.map(it => (it.hook.hole.girder, it.bricks)) == [(1, 2)]
  expect after.ties.map(it => (it.from.girder, it.to.girder)) == [(0, 1)]
}

fn drawn_revision(edit dice: random.Rng, blueprint: Blueprint) -> Revision {
  (index, girders) = (dice.below(blueprint.pieces.size), blueprint.delivery.girders.size)
  edges = blueprint.pieces[index].edges()
  match dice.below(9) {
    0 => :add(drawn_piece(edit dice, 500))
    1 => :remove(index)
    2 if not edges.is_empty() => {
      (edge, at) = edges[dice.below(edges.size)]
      :stretch(index, edge, at + 25 * dice.between(-8, 8))
    }
    3 if girders > 0 => :resize_girder(dice.below(girders), dice.between(2, 8))
    4 if girders > 0 => :remove_girder(dice.below(girders))
    5 => :add_girder(dice.between(2, 8))
    6 => :deliver(Stock.all[dice.below(3)], dice.below(6))
    else => :shift(index, 25 * dice.between(-8, 8), 10 * dice.between(-8, 8))
  }
}

// Works out what each girder, bucket and rope of the old plan should have become. It goes by
// README.md's rules, and shares nothing with refit.stet.
fn expect_carried_over(before: Project, revision: Revision, after: Plan) {
  var girders = List.filled_by(before.plan.mounts.size, it => it)
  if revision is :remove_girder(gone) { expect before.plan.mounts[girders.remove(gone)] is none }
  var hangers = List
    .filled_by(before.blueprint.pieces.size, it => it)
    .filter(it => before.blueprint.pieces[it].is_hanger())
  pieces = copy hangers
  if revision is :remove(gone) { hangers.retain(it => it != gone) }

  for girder, old_girder in girders {
    mount = before.plan.mounts[old_girder]
    wanted = mount.map(it => hangers.find(pieces[it.hanger]).map(hanger => Mount { ..it, hanger }))
    match wanted {
      some(some(it)) => expect after.mounts[girder] == it
        or (after.mounts[girder] is none and after.obstacle(girder, it) is not none)
      else => expect after.mounts[girder] is none
    }
  }

  staying = hung_girders(after).map(it => girders[it])
  expect after.buckets.map(
    it => (girders[it.hook.hole.girder], it.hook.hole.notch, it.hook.column, it.bricks)
  )
    == before.plan.buckets
      .filter(it => staying.has(it.hook.hole.girder))
      .map(it => (Int(it.hook.hole.girder), it.hook.hole.notch, it.hook.column, it.bricks))
  expect after.ties.map(
    it => (girders[it.from.girder], it.from.notch, girders[it.to.girder], it.to.notch)
  )
    == before.plan.ties
      .filter(it => staying.has(it.from.girder) and staying.has(it.to.girder))
      .map(it => (Int(it.from.girder), it.from.notch, Int(it.to.girder), it.to.notch))
}

test "through any changes, only what no longer fits comes down, and nothing is sunk in anything" (
  seed: u32,
) {
  var dice = random.new(seed)
  var project = Project("Mine", drawn_blueprint(edit dice))
  for _ in 0..12 {
    project = project.planned(recipe(drawn_rigging(edit dice, Plan(project.plan.site))))
    revision = drawn_revision(edit dice, project.blueprint)
    next = project.revised(revision) catch _ { continue }
    expect_carried_over(project, revision, next.plan)
    pose = List.filled(hung_girders(next.plan).size, 0.0)
    expect clearances(next.plan, pose).all(it => it.room > -1e-9)
    expect build(next.plan.site, recipe(next.plan)) == next.plan
    project = next
  }
}
