import random
import ./blueprint { blueprint_of, starting_blueprint }
import ./levels { levels }
import ./revision { revised }
import ./samples { drawn_blueprint }

fn drag(blueprint: Blueprint, from: Vector, to: Vector) -> Revision {
  dragged(blueprint, grip_at(blueprint, from) else panic("there's nothing there"), from, to)
}

test "a floor is stretched by its ends, moved by the rest of it, and removed in the yard" {
  new = starting_blueprint()
  expect drag(new, xy(14.1, 4.85), xy(6.81, 6.0)) == :stretch(1, :left, 670)
  expect drag(new, xy(15.0, 4.85), xy(14.0, 5.36)) == :shift(1, -100, 50)
  expect drag(new, xy(15.0, 4.85), xy(15.3, 5.85)) == :shift(1, 0, 100)
  expect drag(new, xy(15.0, 4.85), xy(15.0, -0.5)) == :remove(1)
  expect grip_at(new, xy(10.0, 5.0)) is none
}

test "the bed slides along its floor, or goes to another" {
  new = starting_blueprint()
  expect drag(new, xy(17.0, 5.5), xy(16.0, 5.8)) == :place(:bed, Stand { floor: 1, x: 1600 })
  expect drag(new, xy(17.0, 5.5), xy(4.5, 5.2)) == :place(:bed, Stand { floor: 0, x: 450 })
}

test "on a copy of any night, every piece and every handle can be taken hold of" {
  blueprint = blueprint_of(levels[each(0..levels.size)].site)
  for choice in all_choices(blueprint) {
    expect grip_at(blueprint, bounds_of(blueprint, choice).center() - xy(0.0, 0.01))
      == Grip { choice }
    :piece(index) = choice else continue
    for (edge, _) in blueprint.pieces[index].edges() {
      expect grip_at(blueprint, handle_place(blueprint.pieces[index], edge))
        == Grip { choice, edge }
    }
  }
}

test "the narrowest prop can be moved as well as stretched" {
  blueprint = revised(starting_blueprint(), :add(:prop(1000, 1050, 400)))
  expect [10.05, 10.25, 10.45].map(x => grip_at(blueprint, xy(x, 3.9))?.edge)
    == [some(Edge.left), none, some(Edge.right)]
}

test "whatever is put straight down stays where it was" (seed: u32) {
  var dice = random.new(seed)
  blueprint = drawn_blueprint(edit dice)
  for _ in 0..100 {
    point = xy(20.0 * dice.float(), 10.0 * dice.float())
    grip = grip_at(blueprint, point) else continue
    expect revised(blueprint, dragged(blueprint, grip, point, point)) == blueprint
  }
}
