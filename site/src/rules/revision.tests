import ./blueprint { starting_blueprint }

fn after(revisions: [Revision]) -> Blueprint {
  var blueprint = starting_blueprint()
  for revision in revisions { blueprint = revised(blueprint, revision) }
  blueprint
}

test "on a new site, the second floor can't overlap the first, leave the bed, go or be too high" {
  expect after([:stretch(1, :left, 595)]) fails Flaw.floors_overlap
  expect after([:stretch(1, :left, 1605)]) fails Flaw.bed_adrift
  expect after([:remove(1)]) fails Flaw.bed_adrift
  expect after([:remove(0)]) fails Flaw.door_adrift
  expect after([:shift(1, 0, 305)]) fails Flaw.bad_height
  for left in [600, 1600] {
    expect after([:stretch(1, :left, left)]).pieces[1] == :floor(left, 2000, 500)
  }
}

test "with two pivots and two hoists, another of either is refused" {
  (pivot, hoist) = (Revision.add(:pivot(900, 500)), Revision.add(:hoist(1100, 500, 400, 600)))
  expect after([pivot, pivot, hoist, hoist]).pieces.size == 6
  expect after([pivot, pivot, hoist, hoist, each(pivot, hoist)]) fails Flaw.too_many_hangers
}

test "the door and the bed move with their floors, and stay put when those are stretched" {
  site = after([:shift(1, -300, 50), :stretch(1, :left, 900), :shift(0, 100, -100)]).site()
  expect (site.place_of(site.bed).x, site.place_of(site.bed).y) == (14.0, 5.5)
  expect (site.place_of(site.door).x, site.place_of(site.door).y) == (3.0, 4.0)
}

test "the bed stays on its own floor when an earlier piece is removed" {
  site = after([
    :add(:pivot(900, 500)),
    :add(:floor(800, 1200, 700)),
    :place(:bed, Stand { floor: 3, x: 1000 }),
    :remove(2),
    :remove(1),
  ]).site()
  expect (site.place_of(site.bed).x, site.place_of(site.bed).y) == (10.0, 7.0)
}

test "stretching an edge moves that edge alone" (piece: Piece, to: i16) {
  for (edge, _) in piece.edges() {
    expect piece.stretched(edge, to).edges()
      == piece.edges().map(it => if it.0 == edge { (edge, Int(to)) } else { it })
  }
}

test "the delivery has its limits" {
  most: List<Revision> = List.filled(4, Revision.add_girder(8))
    + [Revision.deliver(:buckets, 4), :deliver(:ropes, 3), :deliver(:bricks, 20)]
  expect Stock.all.map(stock => after(most).stock(stock)) == [4, 3, 20]
  expect after(most + [Revision.add_girder(2)]) fails Flaw.too_many_girders
  expect after(most + [Revision.resize_girder(3, each(1, 9))]) fails Flaw.bad_length
  expect after([:deliver(:buckets, each(-1, 5))]) fails Flaw.bad_buckets
  expect after([:deliver(:ropes, 4)]) fails Flaw.bad_ropes
  expect after([:deliver(:bricks, 21)]) fails Flaw.bad_bricks
}
