// Where a new piece goes.
import ./blueprint { Kind, Piece }
import ./layout { girder_axis }
import ./project { Project }
import ./revision { Revision, revised }
import ./vector { centered, xy }

fn new_piece(kind: Kind, x: Int, y: Int) -> Piece {
  match kind {
    :floor => :floor(x - 100, x + 100, y)
    :wall => :wall(x, y - 100, y + 150)
    :prop => :prop(x - 50, x + 50, y)
    :pivot => :pivot(x, y)
    :hoist => :hoist(x, y, y - 100, y + 100)
  }
}

// Adds it as near the middle as it can be while it's clear of the other pieces and the girders. On
// a crowded site it goes wherever the limits allow, and if that's nowhere, it will be refused.
pub fn addition(project: Project, kind: Kind) -> Revision {
  var taken = project.blueprint.pieces.map(it => it.bounds())
  for girder, mount in project.plan.mounts {
    if mount is none { continue }
    axis = girder_axis(project.plan, girder)
    taken.push(centered(axis.from.toward(axis.to, 0.5), axis.to - axis.from + xy(0.2, 0.2)))
  }

  spots = List
    .filled_by(19 * 13, at => (100 + 100 * (at % 19), 200 + 50 * (at / 19)))
    .sorted_by(((x, y)) => (x - 1000).abs() + 2 * (y - 500).abs())
  pieces = spots.map(((x, y)) => new_piece(kind, x, y))
  allowed = pieces.filter(it => is_allowed(project, it))
  clear = allowed.first_where(
    it => not taken.any(other => other.overlaps(it.bounds().grown(xy(0.3, 0.3))))
  )
  :add(clear else allowed.first() else pieces[0])
}

fn is_allowed(project: Project, piece: Piece) -> Bool {
  _ = revised(project.blueprint, :add(piece)) catch _ { return false }
  true
}
