// A site as a player lays it out, and the ways to edit its pieces. Lengths are in whole
// centimeters, so that the limits on them are exact.
import json { Json }
import ./building {
  Block, Hanger, Landmark, Length, Site, Supplies, floor, hoist, pivot, prop, wall,
}
import ./bylaws { are_all_apart, are_apart, is_lawful, keeps_bylaws }
import ./units { cm_to_meters }
import ./vector { Rectangle }

part blueprint/bounds, blueprint/conversion, blueprint/flaws

pub const grid = 5
pub const site_span = 2000

pub type Piece =
  | floor(left: Int, right: Int, top: Int)
  | prop(left: Int, right: Int, top: Int)
  | wall(left: Int, bottom: Int, top: Int)
  | pivot(x: Int, y: Int)
  | hoist(x: Int, y: Int, low: Int, high: Int)

pub Piece is Json

// Where the door or the bed stands. `floor` is an index among all the pieces.
pub data Stand is Json { floor: Size, x: Int }

// The girders' lengths are in meters.
pub data Delivery is Json {
  girders: List<Int> = [],
  buckets: Int = 0,
  ropes: Int = 0,
  bricks: Int = 0,
}

// This may break any limit, since it can come from a link. Ask `flaw` before using it.
pub data Blueprint is Json {
  pieces: List<Piece>,
  door: Stand,
  bed: Stand,
  delivery: Delivery = Delivery {},
}

pub table Kind | title: Str {
  floor        | "Floor"
  wall         | "Wall"
  prop         | "Prop"
  pivot        | "Pivot"
  hoist        | "Hoist"
}

pub table Fixture | title: Str {
  door            | "Door"
  bed             | "Bed"
}

// What can be moved by itself, to resize a piece.
pub table Edge | title: Str  | is_height: Bool {
  left         | "Left end"  | false
  right        | "Right end" | false
  bottom       | "Bottom"    | true
  top          | "Top"       | true
  lowest       | "Lowest"    | true
  start        | "Start"     | true
  highest      | "Highest"   | true
}

pub table Stock | title: Str {
  buckets       | "Buckets"
  ropes         | "Ropes"
  bricks        | "Bricks"
}

pub fn starting_blueprint() -> Blueprint {
  Blueprint {
    pieces: [:floor(0, 600, 500), :floor(1400, 2000, 500)],
    door: Stand { floor: 0, x: 200 },
    bed: Stand { floor: 1, x: 1700 },
  }
}

pub fn Blueprint.stand(self, fixture: Fixture) -> Stand {
  if fixture == :door { @door } else { @bed }
}

// A place on this floor for the door or the bed. That's its middle, unless the other one is on it
// too, and then it's the end that's further from that.
pub fn Blueprint.stand_on(self, floor: Size, fixture: Fixture) -> Stand {
  :floor(left, right, _) = @pieces[floor] else panic("it isn't a floor")
  middle = (left + right) / 2 / grid * grid
  other = @stand(if fixture == :door { :bed } else { :door })
  if other.floor != floor { return Stand { floor, x: middle } }
  Stand { floor, x: if 2 * other.x < left + right { right - 100 } else { left + 100 } }
}

pub fn Blueprint.stock(self, stock: Stock) -> Int {
  match stock {
    :buckets => @delivery.buckets
    :ropes => @delivery.ropes
    :bricks => @delivery.bricks
  }
}

pub table Piece.kind(self) -> Kind {
  :floor(_, _, _)    => :floor
  :wall(_, _, _)     => :wall
  :prop(_, _, _)     => :prop
  :pivot(_, _)       => :pivot
  :hoist(_, _, _, _) => :hoist
}

pub fn Piece.is_hanger(self) -> Bool { self is :pivot(_, _) | :hoist(_, _, _, _) }

// How far across a piece is, and how high. A wall goes by its bottom.
pub fn Piece.position(self) -> (Int, Int) {
  match self {
    :floor(x, _, y) | :prop(x, _, y) | :wall(x, y, _) | :pivot(x, y) | :hoist(x, y, _, _) => (x, y)
  }
}

pub fn Piece.shifted(self, across: Int, up: Int) -> Piece {
  match self {
    :floor(left, right, top) => :floor(left + across, right + across, top + up)
    :prop(left, right, top) => :prop(left + across, right + across, top + up)
    :wall(left, bottom, top) => :wall(left + across, bottom + up, top + up)
    :pivot(x, y) => :pivot(x + across, y + up)
    :hoist(x, y, low, high) => :hoist(x + across, y + up, low + up, high + up)
  }
}

// Each edge that it has, and where that is.
pub fn Piece.edges(self) -> List<(Edge, Int)> {
  match self {
    :floor(left, right, _) | :prop(left, right, _) => [(:left, left), (:right, right)]
    :wall(_, bottom, top) => [(:bottom, bottom), (:top, top)]
    :pivot(_, _) => []
    :hoist(_, y, low, high) => [(:lowest, low), (:start, y), (:highest, high)]
  }
}

pub fn Piece.stretched(self, edge: Edge, to: Int) -> Piece {
  match (self, edge) {
    (:floor(_, right, top), :left) => :floor(to, right, top)
    (:floor(left, _, top), :right) => :floor(left, to, top)
    (:prop(_, right, top), :left) => :prop(to, right, top)
    (:prop(left, _, top), :right) => :prop(left, to, top)
    (:wall(left, _, top), :bottom) => :wall(left, to, top)
    (:wall(left, bottom, _), :top) => :wall(left, bottom, to)
    (:hoist(x, y, _, high), :lowest) => :hoist(x, y, to, high)
    (:hoist(x, _, low, high), :start) => :hoist(x, to, low, high)
    (:hoist(x, y, low, _), :highest) => :hoist(x, y, low, to)
    else => panic("the piece has no such edge")
  }
}

// The indexes of the pieces that are floors.
pub fn floors_among(pieces: [Piece]) -> List<Size> {
  List.filled_by(pieces.size, index => Size(index)).filter(it => pieces[it] is :floor(_, _, _))
}

// The nearest length on the grid, in centimeters. One that's far too large for any site stays so.
pub fn meters_to_grid(meters: F64) -> Int {
  (meters * 100.0 / F64(grid)).round().to_int_clamped(-100_000, 100_000) * grid
}
