// What the pointer takes hold of while a site is being laid out, and what dragging that does.
import ./blueprint {
  Blueprint, Edge, Fixture, Piece, Stand, floors_among, meters_to_grid, site_span,
}
import ./layout { is_in_yard }
import ./revision { Revision }
import ./units { cm_to_meters }
import ./vector { Rectangle, Vector, centered, xy }

pub type Choice = piece(Size) | fixture(Fixture)

// Without an edge, it's held as a whole.
pub data Grip { choice: Choice, edge: Edge? = none }

// A block's handles are just inside it, so that two blocks that touch each have their own.
pub fn handle_place(piece: Piece, edge: Edge) -> Vector {
  (bounds, inset) = (piece.bounds(), 0.1)
  middle = bounds.center()
  match edge {
    :left => xy(bounds.left + inset, middle.y)
    :right => xy(bounds.right - inset, middle.y)
    :bottom | :lowest => xy(middle.x, bounds.bottom + inset / 2.0)
    :top | :highest => xy(middle.x, bounds.top - inset / 2.0)
    :start =>
      xy(middle.x + if middle.x < 19.0 { 0.45 } else { -0.45 }, cm_to_meters(piece.position().1))
  }
}

fn sill(blueprint: Blueprint, stand: Stand) -> Vector {
  xy(cm_to_meters(stand.x), blueprint.pieces[stand.floor].bounds().top)
}

pub fn bounds_of(blueprint: Blueprint, choice: Choice) -> Rectangle {
  match choice {
    :piece(index) => blueprint.pieces[index].bounds()
    :fixture(fixture) => {
      size = if fixture == :door { xy(1.24, 2.15) } else { xy(2.26, 1.0) }
      centered(sill(blueprint, blueprint.stand(fixture)) + xy(0.0, size.y / 2.0), size)
    }
  }
}

pub fn all_choices(blueprint: Blueprint) -> List<Choice> {
  List.filled_by(blueprint.pieces.size, index => Choice.piece(index))
    + Fixture.all.map(it => Choice.fixture(it))
}

// A handle comes first, unless the middle of its piece is nearer. Of things that overlap, the
// smallest is taken, since a larger one can be reached somewhere else.
pub fn grip_at(blueprint: Blueprint, point: Vector) -> Grip? {
  var handles = List<(F64, Grip)>()
  for index, piece in blueprint.pieces {
    reach = min(0.3, piece.bounds().center().distance(point))
    for (edge, _) in piece.edges() {
      distance = handle_place(piece, edge).distance(point)
      if distance < reach {
        handles.push((distance, Grip { choice: :piece(index), edge }))
      }
    }
  }

  if handles.min_by(it => it.0) is some(nearest) { return nearest.1 }
  choice = try all_choices(blueprint).min_by(it => {
    bounds = bounds_of(blueprint, it)
    (bounds.nearest_to(point).distance(point), bounds.size().x * bounds.size().y)
  })

  if bounds_of(blueprint, choice).nearest_to(point).distance(point) > 0.25 { return none }
  Grip { choice }
}

// A piece stops at the site's sides, or one that's against them could hardly be dragged upward.
pub fn dragged(blueprint: Blueprint, grip: Grip, from: Vector, to: Vector) -> Revision {
  (right, up) = (meters_to_grid(to.x - from.x), meters_to_grid(to.y - from.y))
  index = match grip.choice {
    :piece(it) => it
    :fixture(fixture) =>
      return :place(fixture, moved(blueprint, blueprint.stand(fixture), to - from))
  }

  piece = blueprint.pieces[index]
  for (edge, at) in piece.edges() {
    if edge != grip.edge { continue }
    return :stretch(
      index,
      edge,
      if edge.is_height { at + up } else { (at + right).clamp(0, site_span) },
    )
  }

  if is_in_yard(to) { return :remove(index) }
  left_end = piece.position().0
  right_end = if piece.is_hanger() { left_end } else { meters_to_grid(piece.bounds().right) }
  :shift(index, right.clamp(-left_end, site_span - right_end), up)
}

// The door or the bed goes to the floor that it's brought nearest to.
fn moved(blueprint: Blueprint, stand: Stand, shift: Vector) -> Stand {
  foot = sill(blueprint, stand) + shift
  floor = floors_among(blueprint.pieces)
    .min_by(it => blueprint.pieces[it].bounds().nearest_to(foot).distance(foot))
  Stand { floor: floor else panic("it stands on one"), x: stand.x + meters_to_grid(shift.x) }
}
