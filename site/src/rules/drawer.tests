import random
import ./design { borrowed_from_foreman }
import ./levels { levels }
import ./plan { Plan }
import ./samples { drawn_blueprint, drawn_rigging }

fn reloaded(drawer: Drawer) -> Drawer { json.decode<Drawer>(json.encode(drawer)) }

test "the foreman's plan comes back borrowed, and the same plan built by hand comes back as your own" {
  level = levels[each(0..levels.size)]
  var drawer = Drawer()
  expect drawer.copy_for(level) is none
  for design in [borrowed_from_foreman(level), Design(level.foremans_plan())] {
    drawer.put_aside(level, design)
    expect reloaded(drawer).copy_for(level) == design
  }
}

test "each night gives back the last plan that was put aside on it, even after a reload" (
  seed: u32,
) {
  var dice = random.new(seed)
  nights = levels + List.filled_by(3, number => {
    Level { ..levels[0], id: "link:{number}", site: drawn_blueprint(edit dice).site() }
  })

  var drawer = Drawer(), expected = List<Design?>.filled(nights.size, none)
  for _ in 0..12 {
    index = dice.below(nights.size)
    built = drawn_rigging(edit dice, Plan(nights[index].site))
    design = Design(built, was_borrowed: dice.below(2) == 0)
    drawer.put_aside(nights[index], design)
    expected[index] = design
    drawer = reloaded(drawer)
    expect nights.map(night => drawer.copy_for(night)) == expected
  }
}
