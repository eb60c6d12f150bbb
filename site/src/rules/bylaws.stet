// The limits on a player's site as README.md gives them, for claims to name. None of this is ever
// run. The numbers are written out, and not shared with blueprint.stet, so a slip there can't
// change both.
import ./blueprint { Blueprint, Delivery, Piece, Stand }

pub spec fn keeps_bylaws(site: Blueprint) -> Bool {
  site.pieces.count(it => it is :floor(_, _, _)) <= 6
    and site.pieces.count(it => it is :wall(_, _, _)) <= 4
    and site.pieces.count(it => it is :prop(_, _, _)) <= 4
    and site.pieces.count(it => it is :pivot(_, _) | :hoist(_, _, _, _)) <= 4
    and (every piece in site.pieces { is_lawful(piece) })
    and are_all_apart(site.pieces)
    and stands_clear(site.door, site.pieces)
    and stands_clear(site.bed, site.pieces)
    and (site.door.floor != site.bed.floor
      or site.door.x + 200 <= site.bed.x
      or site.bed.x + 200 <= site.door.x)
    and is_deliverable(site.delivery)
}

// It's on the 5 cm grid, from `least` to `most`.
spec fn is_within(length: Int, least: Int, most: Int) -> Bool {
  least <= length <= most and length % 5 == 0
}

pub spec fn is_lawful(piece: Piece) -> Bool {
  match piece {
    :floor(left, right, top) | :prop(left, right, top) =>
      is_within(left, 0, 2000) and is_within(right, left + 50, 2000) and is_within(top, 200, 800)
    :wall(left, bottom, top) =>
      is_within(left, 0, 1950) and is_within(bottom, 200, 800) and is_within(top, bottom + 200, 900)
    :pivot(x, y) => is_within(x, 0, 2000) and is_within(y, 200, 800)
    :hoist(x, y, low, high) => is_within(x, 0, 2000)
      and is_within(low, 200, 800)
      and is_within(high, 200, 800)
      and is_within(y, low, high)
  }
}

pub spec fn are_all_apart(pieces: [Piece]) -> Bool {
  every later in 0..pieces.size {
    every earlier in 0..later { are_apart(pieces[later], pieces[earlier]) }
  }
}

// A floor is 30 cm thick, and two may touch.
pub spec fn are_apart(first: Piece, second: Piece) -> Bool {
  if first is :floor(left, right, top) and second is :floor(other_left, other_right, other_top) {
    right <= other_left or other_right <= left or top <= other_top - 30 or other_top <= top - 30
  } else {
    true
  }
}

spec fn stands_clear(stand: Stand, pieces: [Piece]) -> Bool {
  stand.floor < pieces.size
    and pieces[stand.floor] is :floor(left, right, _)
    and is_within(stand.x, left + 100, right - 100)
}

spec fn is_deliverable(delivery: Delivery) -> Bool {
  delivery.girders.size <= 4
    and (every length in delivery.girders { 2 <= length <= 8 })
    and 0 <= delivery.buckets <= 4
    and 0 <= delivery.ropes <= 3
    and 0 <= delivery.bricks <= 20
}
