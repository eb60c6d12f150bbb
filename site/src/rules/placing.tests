import random
import ./blueprint { blueprint_of }
import ./levels { levels }
import ./samples { copy_of_night, drawn_blueprint }

test "a new piece knocks none of the foreman's girders down" {
  project = copy_of_night(each(1..=levels.size))
  for kind in Kind.all {
    expect project.revised(addition(project, kind)).plan.mounts == project.plan.mounts
  }
}

test "on any site, pieces can be added right up to their limits" (seed: u32) {
  var dice = random.new(seed)
  var project = Project("Mine", drawn_blueprint(edit dice))
  for kind in [Kind.floor, :wall, :prop, if seed % 2 == 0 { :pivot } else { :hoist }] {
    loop {
      project = project.revised(addition(project, kind)) catch _ { break }
    }
  }

  expect project.blueprint.pieces.size == 6 + 4 + 4 + 4
}
