// A building site, before the player has hung anything. Lengths are in meters.
import ./vector { Rectangle, Vector }

pub const site_width = 20.0

// Every rope goes up to a pulley on the crane's jib, which is at this height.
pub const jib_height = 10.0
pub const net_height = 0.9

// A girder has a hole every half meter, and its top is this far above its holes.
pub const hole_spacing = 0.5
pub const girder_radius = 0.1

// A girder bumps into every kind of block. He walks on a floor, and turns around at a wall.
pub type Material = floor | wall | prop
pub data Block { material: Material, bounds: Rectangle }

// A girder turns on a pivot. On a hoist, it stays level and slides between two heights.
pub type Travel = pivot | hoist(low: F64, high: F64)
pub data Hanger { at: Vector, travel: Travel }

// A girder's length, in whole meters.
pub type Length = Int where 1 <= it <= 12
pub data Supplies { girders: List<Length>, buckets: Size = 0, ropes: Size = 0, bricks: Size = 0 }

// `nth_floor` counts from 0, and only among the blocks that are floors.
pub data Landmark { nth_floor: Size, x: F64 }

pub data Site {
  blocks: List<Block>,
  hangers: List<Hanger>,
  supplies: Supplies,
  door: Landmark,
  bed: Landmark,
}

pub fn Site.blocks_of(self, material: Material) -> List<Rectangle> {
  @blocks.filter(block => block.material == material).map(block => block.bounds)
}

pub fn Site.place_of(self, landmark: Landmark) -> Vector {
  Vector { x: landmark.x, y: @blocks_of(:floor)[landmark.nth_floor].top }
}

// Holes are counted from 0, at a girder's left end.
pub fn last_notch(length: Length) -> Int { 2 * length }

pub fn floor(left: F64, right: F64, top: F64) -> Block {
  Block { material: :floor, bounds: Rectangle { left, right, bottom: top - 0.3, top } }
}

pub fn wall(left: F64, bottom: F64, top: F64) -> Block {
  Block { material: :wall, bounds: Rectangle { left, right: left + 0.5, bottom, top } }
}

pub fn prop(left: F64, right: F64, top: F64) -> Block {
  Block { material: :prop, bounds: Rectangle { left, right, bottom: top - 0.25, top } }
}

pub fn pivot(x: F64, y: F64) -> Hanger { Hanger { at: Vector { x, y }, travel: :pivot } }

pub fn hoist(x: F64, y: F64, low: F64, high: F64) -> Hanger {
  Hanger { at: Vector { x, y }, travel: :hoist(low, high) }
}
