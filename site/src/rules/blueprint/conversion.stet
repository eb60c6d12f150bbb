// Turns a blueprint into a site that can be played, and such a site back into a blueprint.
part of blueprint

// The site to play on. It's only for a blueprint that has no flaw.
pub fn Blueprint.site(self) -> Site {
  Site {
    blocks: @pieces.filter_map(it => it.block()),
    hangers: @pieces.filter_map(it => it.hanger()),
    supplies: Supplies {
      girders: @delivery.girders.map(it => Length(it)),
      buckets: @delivery.buckets,
      ropes: @delivery.ropes,
      bricks: @delivery.bricks,
    },
    door: @landmark(@door),
    bed: @landmark(@bed),
  }
}

pub fn Piece.block(self) -> Block? {
  match self {
    :floor(left, right, top) => floor(cm_to_meters(left), cm_to_meters(right), cm_to_meters(top))
    :prop(left, right, top) => prop(cm_to_meters(left), cm_to_meters(right), cm_to_meters(top))
    :wall(left, bottom, top) => wall(cm_to_meters(left), cm_to_meters(bottom), cm_to_meters(top))
    else => none
  }
}

pub fn Piece.hanger(self) -> Hanger? {
  match self {
    :pivot(x, y) => pivot(cm_to_meters(x), cm_to_meters(y))
    :hoist(x, y, low, high) =>
      hoist(cm_to_meters(x), cm_to_meters(y), cm_to_meters(low), cm_to_meters(high))
    else => none
  }
}

fn Blueprint.landmark(self, stand: Stand) -> Landmark {
  nth_floor = @pieces[..stand.floor].count(it => it is :floor(_, _, _))
  Landmark { nth_floor, x: cm_to_meters(stand.x) }
}

// A copy of a night's site and delivery.
pub fn blueprint_of(site: Site) -> Blueprint {
  pieces = site.blocks.map(it => block_piece(it)) + site.hangers.map(it => hanger_piece(it))
  (floors, supplies) = (floors_among(pieces), site.supplies)
  Blueprint {
    door: Stand { floor: floors[site.door.nth_floor], x: meters_to_grid(site.door.x) },
    bed: Stand { floor: floors[site.bed.nth_floor], x: meters_to_grid(site.bed.x) },
    delivery: Delivery {
      girders: supplies.girders.map(it => Int(it)),
      buckets: supplies.buckets,
      ropes: supplies.ropes,
      bricks: supplies.bricks,
    },
    pieces,
  }
}

fn block_piece(block: Block) -> Piece {
  it = block.bounds
  match block.material {
    :floor => :floor(meters_to_grid(it.left), meters_to_grid(it.right), meters_to_grid(it.top))
    :prop => :prop(meters_to_grid(it.left), meters_to_grid(it.right), meters_to_grid(it.top))
    :wall => :wall(meters_to_grid(it.left), meters_to_grid(it.bottom), meters_to_grid(it.top))
  }
}

fn hanger_piece(hanger: Hanger) -> Piece {
  (x, y) = (meters_to_grid(hanger.at.x), meters_to_grid(hanger.at.y))
  match hanger.travel {
    :pivot => :pivot(x, y)
    :hoist(low, high) => :hoist(x, y, meters_to_grid(low), meters_to_grid(high))
  }
}
