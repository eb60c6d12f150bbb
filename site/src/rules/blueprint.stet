// A site as a player lays it out, and the limits on that. Lengths are in whole centimeters, so that
// the limits are exact.
import json { Json }
import ./building {
  Block, Hanger, Landmark, Length, Site, Supplies, deck, hoist, pivot, prop, wall,
}
import ./bylaws { are_all_apart, are_apart, is_lawful, keeps_bylaws }
import ./vector { Rectangle }

pub const grid = 5
pub const site_span = 2000
pub const floor_thickness = 30
pub const wall_thickness = 50

pub type Piece =
  | floor(left: Int, right: Int, top: Int)
  | prop(left: Int, right: Int, top: Int)
  | wall(left: Int, bottom: Int, top: Int)
  | pivot(x: Int, y: Int)
  | hoist(x: Int, y: Int, low: Int, high: Int)

pub Piece is Json

// Where the door or the bed stands. `floor` is an index among all the pieces.
pub data Stand is Json { floor: Size, x: Int }

// The girders' lengths are in meters.
pub data Delivery is Json {
  girders: List<Int> = [],
  buckets: Int = 0,
  ropes: Int = 0,
  bricks: Int = 0,
}

// This may break any limit, since it can come from a link. Ask `flaw` before using it.
pub data Blueprint is Json {
  pieces: List<Piece>,
  door: Stand,
  bed: Stand,
  delivery: Delivery = Delivery {},
}

pub table Kind | title: Str {
  floor        | "Floor"
  wall         | "Wall"
  prop         | "Prop"
  pivot        | "Pivot"
  hoist        | "Hoist"
}

pub table Fixture | title: Str {
  door            | "Door"
  bed             | "Bed"
}

// What can be moved by itself, to resize a piece.
pub table Edge | title: Str  | is_height: Bool {
  left         | "Left end"  | false
  right        | "Right end" | false
  bottom       | "Bottom"    | true
  top          | "Top"       | true
  lowest       | "Lowest"    | true
  start        | "Start"     | true
  highest      | "Highest"   | true
}

pub table Stock | title: Str {
  buckets       | "Buckets"
  ropes         | "Ropes"
  bricks        | "Bricks"
}

pub fn starting_blueprint() -> Blueprint {
  Blueprint {
    pieces: [:floor(0, 600, 500), :floor(1400, 2000, 500)],
    door: Stand { floor: 0, x: 200 },
    bed: Stand { floor: 1, x: 1700 },
  }
}

pub table Flaw     | reason: Str {
  bad_title        | "A title has 1 to 40 characters."
  too_many_floors  | "A site has at most 6 floors."
  too_many_walls   | "A site has at most 4 walls."
  too_many_props   | "A site has at most 4 props."
  too_many_hangers | "A site has at most 4 pivots and hoists together."
  off_grid         | "Everything has to be on the 5 cm grid."
  off_site         | "Pieces have to stay within the site's width, from 0 to 20 m."
  bad_height       | "Pieces go at heights from 2 to 8 m, though a wall's top may reach 9."
  too_narrow       | "Floors and props are at least 0.5 m wide."
  too_short        | "A wall is at least 2 m tall."
  beyond_travel    | "A hoist has to start within its travel."
  floors_overlap   | "Floors can't overlap each other."
  door_adrift      | "The door has to stand on a floor, at least 1 m from its ends."
  bed_adrift       | "The bed has to stand on a floor, at least 1 m from its ends."
  bed_by_door      | "On one floor, the door and the bed have to be at least 2 m apart."
  too_many_girders | "A delivery has at most 4 girders."
  bad_length       | "A girder is 2 to 8 whole meters long."
  bad_buckets      | "A delivery has 0 to 4 buckets."
  bad_ropes        | "A delivery has 0 to 3 ropes."
  bad_bricks       | "A delivery has 0 to 20 bricks."
}

pub fn is_title(text: Str) -> Bool { not text.is_blank() and text.char_count() <= 40 }

pub table Piece.kind(self) -> Kind {
  :floor(_, _, _)    => :floor
  :wall(_, _, _)     => :wall
  :prop(_, _, _)     => :prop
  :pivot(_, _)       => :pivot
  :hoist(_, _, _, _) => :hoist
}

pub fn Piece.is_hanger(self) -> Bool { self is :pivot(_, _) | :hoist(_, _, _, _) }

pub fn Blueprint.stand(self, fixture: Fixture) -> Stand {
  if fixture == :door { @door } else { @bed }
}

// A place on this floor for the door or the bed. That's its middle, unless the other one is on it
// too, and then it's the end that's further from that.
pub fn Blueprint.stand_on(self, floor: Size, fixture: Fixture) -> Stand {
  :floor(left, right, _) = @pieces[floor] else panic("it isn't a floor")
  middle = (left + right) / 2 / grid * grid
  other = @stand(if fixture == :door { :bed } else { :door })
  if other.floor != floor { return Stand { floor, x: middle } }
  Stand { floor, x: if 2 * other.x < left + right { right - 100 } else { left + 100 } }
}

pub fn Blueprint.stock(self, stock: Stock) -> Int {
  match stock {
    :buckets => @delivery.buckets
    :ropes => @delivery.ropes
    :bricks => @delivery.bricks
  }
}

// How far across a piece is, and how high. A wall goes by its bottom.
pub fn Piece.position(self) -> (Int, Int) {
  match self {
    :floor(x, _, y) | :prop(x, _, y) | :wall(x, y, _) | :pivot(x, y) | :hoist(x, y, _, _) => (x, y)
  }
}

pub fn Piece.shifted(self, across: Int, up: Int) -> Piece {
  match self {
    :floor(left, right, top) => :floor(left + across, right + across, top + up)
    :prop(left, right, top) => :prop(left + across, right + across, top + up)
    :wall(left, bottom, top) => :wall(left + across, bottom + up, top + up)
    :pivot(x, y) => :pivot(x + across, y + up)
    :hoist(x, y, low, high) => :hoist(x + across, y + up, low + up, high + up)
  }
}

// Each edge that it has, and where that is.
pub fn Piece.edges(self) -> List<(Edge, Int)> {
  match self {
    :floor(left, right, _) | :prop(left, right, _) => [(:left, left), (:right, right)]
    :wall(_, bottom, top) => [(:bottom, bottom), (:top, top)]
    :pivot(_, _) => []
    :hoist(_, y, low, high) => [(:lowest, low), (:start, y), (:highest, high)]
  }
}

pub fn Piece.stretched(self, edge: Edge, to: Int) -> Piece {
  match (self, edge) {
    (:floor(_, right, top), :left) => :floor(to, right, top)
    (:floor(left, _, top), :right) => :floor(left, to, top)
    (:prop(_, right, top), :left) => :prop(to, right, top)
    (:prop(left, _, top), :right) => :prop(left, to, top)
    (:wall(left, _, top), :bottom) => :wall(left, to, top)
    (:wall(left, bottom, _), :top) => :wall(left, bottom, to)
    (:hoist(x, y, _, high), :lowest) => :hoist(x, y, to, high)
    (:hoist(x, _, low, high), :start) => :hoist(x, to, low, high)
    (:hoist(x, y, low, _), :highest) => :hoist(x, y, low, to)
    else => panic("the piece has no such edge")
  }
}

// The first limit that it breaks, or none if it keeps them all.
pub fn Blueprint.flaw(self) -> Flaw? {
  claim (result is none) == keeps_bylaws(self)

  if @pieces.count(it => it is :floor(_, _, _)) > 6 { return :too_many_floors }
  if @pieces.count(it => it is :wall(_, _, _)) > 4 { return :too_many_walls }
  if @pieces.count(it => it is :prop(_, _, _)) > 4 { return :too_many_props }
  if @pieces.count(it => it.is_hanger()) > 4 { return :too_many_hangers }
  for piece in @pieces {
    if piece.flaw() is some(flaw) { return flaw }
  }

  if any_floors_overlap(@pieces) { return :floors_overlap }
  if not @bears(@door) { return :door_adrift }
  if not @bears(@bed) { return :bed_adrift }
  if @door.x % grid != 0 or @bed.x % grid != 0 { return :off_grid }
  if @door.floor == @bed.floor and (@door.x - @bed.x).abs() < 200 { return :bed_by_door }
  @delivery.flaw()
}

// A number from a link can be of any size, so each is bounded before there's any sum on it.
fn Piece.flaw(self) -> Flaw? {
  claim (result is none) == is_lawful(self)

  match self {
    :floor(left, right, top) | :prop(left, right, top) => {
      if not is_across(left) or not is_across(right) { return :off_site }
      if not is_in_height(top) { return :bad_height }
      if right - left < 50 { return :too_narrow }
      grid_flaw(left, right, top)
    }
    :wall(left, bottom, top) => {
      if not is_across(left, width: wall_thickness) { return :off_site }
      if not is_in_height(bottom) or not is_in_height(top, highest: 900) { return :bad_height }
      if top - bottom < 200 { return :too_short }
      grid_flaw(left, bottom, top)
    }
    :pivot(x, y) => hanger_flaw(x, y)
    :hoist(x, y, low, high) => {
      if hanger_flaw(x, y) is some(flaw) { return flaw }
      if not is_in_height(low) or not is_in_height(high) { return :bad_height }
      if y < low or y > high { return :beyond_travel }
      grid_flaw(low, high)
    }
  }
}

fn hanger_flaw(x: Int, y: Int) -> Flaw? {
  if not is_across(x) { return :off_site }
  if not is_in_height(y) { return :bad_height }
  grid_flaw(x, y)
}

fn is_across(x: Int, width: Size = 0) -> Bool { 0 <= x <= site_span - width }
fn is_in_height(y: Int, highest: Int = 800) -> Bool { 200 <= y <= highest }

fn grid_flaw(first: Int, second: Int, third: Int = 0) -> Flaw? {
  if first % grid == 0 and second % grid == 0 and third % grid == 0 { none } else { :off_grid }
}

fn any_floors_overlap(pieces: [Piece]) -> Bool {
  claim result == not are_all_apart(pieces)

  any later in 0..pieces.size {
    any earlier in 0..later { floors_overlap(pieces[later], pieces[earlier]) }
  }
}

fn floors_overlap(first: Piece, second: Piece) -> Bool {
  claim result == not are_apart(first, second)

  (:floor(left, right, top), :floor(other_left, other_right, other_top)) =
    (first, second) else return false
  left < other_right and other_left < right and (top - other_top).abs() < floor_thickness
}

fn Blueprint.bears(self, stand: Stand) -> Bool {
  @pieces.get(stand.floor) is some(:floor(left, right, _)) and left + 100 <= stand.x <= right - 100
}

fn Delivery.flaw(self) -> Flaw? {
  if @girders.size > 4 { return :too_many_girders }
  if @girders.any(length => length < 2 or length > 8) { return :bad_length }
  if @buckets < 0 or @buckets > 4 { return :bad_buckets }
  if @ropes < 0 or @ropes > 3 { return :bad_ropes }
  if @bricks < 0 or @bricks > 20 { return :bad_bricks }
  none
}

pub fn to_meters(length: Int) -> F64 { F64(length) / 100.0 }

// The nearest length on the grid. One that's far too large for any site stays so.
pub fn to_grid(meters: F64) -> Int {
  (meters * 100.0 / F64(grid)).round().to_int_clamped(-100_000, 100_000) * grid
}

// The site to play on. It's only for a blueprint that has no flaw.
pub fn Blueprint.site(self) -> Site {
  Site {
    blocks: @pieces.filter_map(it => it.block()),
    hangers: @pieces.filter_map(it => it.hanger()),
    supplies: Supplies {
      girders: @delivery.girders.map(it => Length(it)),
      buckets: @delivery.buckets,
      ropes: @delivery.ropes,
      bricks: @delivery.bricks,
    },
    door: @landmark(@door),
    bed: @landmark(@bed),
  }
}

pub fn Piece.block(self) -> Block? {
  match self {
    :floor(left, right, top) => deck(to_meters(left), to_meters(right), to_meters(top))
    :prop(left, right, top) => prop(to_meters(left), to_meters(right), to_meters(top))
    :wall(left, bottom, top) => wall(to_meters(left), to_meters(bottom), to_meters(top))
    else => none
  }
}

pub fn Piece.hanger(self) -> Hanger? {
  match self {
    :pivot(x, y) => pivot(to_meters(x), to_meters(y))
    :hoist(x, y, low, high) => hoist(to_meters(x), to_meters(y), to_meters(low), to_meters(high))
    else => none
  }
}

// The room that it takes up in the picture, in meters.
pub fn Piece.bounds(self) -> Rectangle {
  (x, bottom, top) = match self {
    :pivot(x, y) => (x, y - 60, y + 15)
    :hoist(x, _, low, high) => (x, low - 35, high + 35)
    else => return (@block() else panic("every other piece is a block")).bounds
  }

  Rectangle {
    left: to_meters(x - 30),
    right: to_meters(x + 30),
    bottom: to_meters(bottom),
    top: to_meters(top),
  }
}

fn Blueprint.landmark(self, stand: Stand) -> Landmark {
  deck = @pieces[..stand.floor].count(it => it is :floor(_, _, _))
  Landmark { deck, x: to_meters(stand.x) }
}

// The indexes of the pieces that are floors.
pub fn floors_among(pieces: [Piece]) -> List<Size> {
  List.filled_by(pieces.size, index => Size(index)).filter(it => pieces[it] is :floor(_, _, _))
}

// A copy of a night's site and delivery.
pub fn blueprint_of(site: Site) -> Blueprint {
  pieces = site.blocks.map(it => block_piece(it)) + site.hangers.map(it => hanger_piece(it))
  (floors, supplies) = (floors_among(pieces), site.supplies)
  Blueprint {
    door: Stand { floor: floors[site.door.deck], x: to_grid(site.door.x) },
    bed: Stand { floor: floors[site.bed.deck], x: to_grid(site.bed.x) },
    delivery: Delivery {
      girders: supplies.girders.map(it => Int(it)),
      buckets: supplies.buckets,
      ropes: supplies.ropes,
      bricks: supplies.bricks,
    },
    pieces,
  }
}

fn block_piece(block: Block) -> Piece {
  it = block.bounds
  match block.material {
    :deck => :floor(to_grid(it.left), to_grid(it.right), to_grid(it.top))
    :prop => :prop(to_grid(it.left), to_grid(it.right), to_grid(it.top))
    :wall => :wall(to_grid(it.left), to_grid(it.bottom), to_grid(it.top))
  }
}

fn hanger_piece(hanger: Hanger) -> Piece {
  (x, y) = (to_grid(hanger.at.x), to_grid(hanger.at.y))
  match hanger.travel {
    :pivot => :pivot(x, y)
    :hoist(low, high) => :hoist(x, y, to_grid(low), to_grid(high))
  }
}
