// A change to a player's site, as a value, so that one can be previewed.
import ./blueprint { Blueprint, Edge, Fixture, Flaw, Piece, Stand, Stock }
import ./bylaws { keeps_bylaws }

pub type Revision =
  | add(Piece)
  | shift(piece: Size, right: Int, up: Int)
  | stretch(piece: Size, edge: Edge, to: Int)
  | remove(piece: Size)
  | place(fixture: Fixture, stand: Stand)
  | add_girder(length: Int)
  | resize_girder(girder: Size, length: Int)
  | remove_girder(girder: Size)
  | deliver(stock: Stock, count: Int)

// Returns the blueprint as this leaves it, or fails with the limit that it would break.
pub fn revised(before: Blueprint, revision: Revision) -> Blueprint {
  claim if succeeds { keeps_bylaws(result) }

  after = proposed(before, revision)
  if after.flaw() is some(flaw) { fail flaw }
  after
}

// The same, though it may break a limit. It fails only if the door or the bed would have no floor.
pub fn proposed(before: Blueprint, revision: Revision) -> Blueprint {
  var after = copy before
  apply(edit after, revision)
  after
}

fn apply(edit site: Blueprint, revision: Revision) {
  match revision {
    :add(piece) => site.pieces.push(piece)
    :shift(index, right, up) => {
      site.pieces[index] = site.pieces[index].shifted(right, up)
      if site.door.floor == index { site.door.x += right }
      if site.bed.floor == index { site.bed.x += right }
    }
    :stretch(index, edge, to) => site.pieces[index] = site.pieces[index].stretched(edge, to)
    :remove(index) => {
      site.door.floor = renumbered(site.door.floor, index) else fail Flaw.door_adrift
      site.bed.floor = renumbered(site.bed.floor, index) else fail Flaw.bed_adrift
      _ = site.pieces.remove(index)
    }
    :place(:door, stand) => site.door = stand
    :place(:bed, stand) => site.bed = stand
    :add_girder(length) => site.delivery.girders.push(length)
    :resize_girder(girder, length) => site.delivery.girders[girder] = length
    :remove_girder(girder) => _ = site.delivery.girders.remove(girder)
    :deliver(:buckets, count) => site.delivery.buckets = count
    :deliver(:ropes, count) => site.delivery.ropes = count
    :deliver(:bricks, count) => site.delivery.bricks = count
  }
}

// An item's index once another may have left its list. It's none for the one that left.
pub fn renumbered(index: Size, removed: Size?) -> Size? {
  gone = removed else return index
  if index == gone { return none }
  if index > gone { index - 1 } else { index }
}
