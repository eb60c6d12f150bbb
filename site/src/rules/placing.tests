import random
import ./blueprint { blueprint_of }
import ./levels { levels }
import ./samples { drawn_blueprint }

test "a new piece knocks none of the foreman's girders down" {
  level = levels[each(0..levels.size)]
  project = Project("Mine", blueprint_of(level.site)).planned(level.answer)
  for kind in Kind.all {
    expect project.revised(addition(project, kind)).plan.mounts == project.plan.mounts
  }
}

test "on any site, pieces can be added right up to their limits" (seed: u32) {
  var dice = random.new(seed)
  var project = Project("Mine", drawn_blueprint(edit dice))
  for kind in [Kind.floor, :wall, :prop, if seed % 2 == 0 { :pivot } else { :hoist }] {
    loop {
      project = project.revised(addition(project, kind)) catch _ { break }
    }
  }

  expect project.blueprint.pieces.size == 6 + 4 + 4 + 4
}
