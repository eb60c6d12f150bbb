fn slope(left: Int, left_y: Int, right: Int, right_y: Int) -> Surface {
  Surface { left: Spot { x: left, y: left_y }, right: Spot { x: right, y: right_y } }
}

fn flat(left: Int, right: Int, y: Int = 0) -> Surface { slope(left, y, right, y) }

// He starts at x = 0 on the first surface, and walks to the right.
fn walk(ticks: Int, surfaces: [Surface], walls: [Wall] = []) -> Walker {
  var walker = Walker(0, :right, 0)
  for _ in 0..ticks {
    if walker.footing is :fallen(_) { break }
    walker.advance(surfaces, walls)
  }

  walker
}

test "he crosses a gap of exactly his stride, without changing pace" {
  walker = walk(100, [flat(0, 1000), flat(1700, 5000)])
  expect walker.x == 2000 and walker.footing == :on(1)
}

test "a millimeter more, and he falls" {
  :fallen(misstep) = walk(100, [flat(0, 1000), flat(1701, 5000)]).footing else panic("he crossed")
  expect misstep.from.spot == Spot { x: 1000, y: 0 }
  expect misstep.nearest == Foothold { surface: 1, spot: Spot { x: 1701, y: 0 } }
  expect not misstep.has_slipped
}

test "height counts toward the gap, both up and down" {
  sign = each(-1, 1)

  // These make a 3-4-5 triangle whose long side is 700.
  expect walk(100, [flat(0, 1000), flat(1420, 5000, y: sign * 560)]).footing == :on(1)
  expect walk(100, [flat(0, 1000), flat(1420, 5000, y: sign * 561)]).footing is :fallen(_)
}

test "halfway across, his feet are halfway between the two heights" {
  surfaces = [flat(0, 1000), flat(1400, 5000, y: 300)]
  expect walk(60, surfaces).foot(surfaces) == Spot { x: 1200, y: 150 }
}

test "a surface behind him is no help" {
  :fallen(misstep) =
    walk(100, [flat(0, 1000), flat(0, 990, y: -100)]).footing else panic("he stood")
  expect misstep.nearest is none
}

test "he steps up onto a low girder, and walks under a high one" {
  expect walk(75, [flat(0, 5000), flat(1000, 2000, y: 200)]).footing == :on(1)
  expect walk(75, [flat(0, 5000), flat(1000, 2000, y: 2000)]).footing == :on(0)
}

test "he climbs a slope of 3 in 5, and slips on a steeper one" {
  expect walk(100, [slope(0, 0, 5000, 3000)]).footing == :on(0)
  expect walk(100, [slope(0, 0, 5000, 3001)]).footing is :fallen(Misstep { has_slipped: true, .. })
}

test "he turns when his hands meet a wall, and not for one that's overhead" {
  wall = Wall { left: 2000, right: 2300, bottom: 0, top: 2000 }
  turned = walk(100, [flat(0, 5000)], [wall])
  expect turned.facing == :left and turned.x == 1400 - 30 * 20
  expect walk(150, [flat(0, 5000)], [Wall { ..wall, bottom: 2000, top: 4000 }]).x == 3000
}

test "a wall that he meets in mid-step sends him back to where he came from" {
  wall = Wall { left: 1900, right: 2200, bottom: 0, top: 2000 }
  walker = walk(90, [flat(0, 1000), flat(1600, 5000)], [wall])
  expect walker.x == 800 and walker.footing == :on(0)
}

test "he turns 0.6 m from a wall's near face, whichever way he's walking" {
  walls = [
    Wall { left: -2500, right: -2000, bottom: 0, top: 2000 },
    Wall { left: 1000, right: 1500, bottom: 0, top: 2000 },
  ]

  // He's at 0.4 m after 20 ticks, and at -1.4 m after 90 more.
  for (ticks, x, facing) in [
    (20, 400, Facing.right),
    (21, 380, :left),
    (110, -1400, :left),
    (111, -1380, :right),
  ] {
    walker = walk(ticks, [flat(-5000, 5000)], walls)
    expect (walker.x, walker.facing) == (x, facing)
  }
}

test "he feels a wall only if it's there at 1.2 m above his foot" {
  for (bottom, top, facing) in [
    (0, 4200, Facing.left),
    (0, 4199, :right),
    (4200, 9000, :left),
    (4201, 9000, :right),
  ] {
    wall = Wall { left: 1000, right: 1500, bottom, top }
    expect walk(100, [flat(-5000, 5000, y: 3000)], [wall]).facing == facing
  }
}
