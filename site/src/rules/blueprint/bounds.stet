// The room that a piece takes up in the picture.
part of blueprint

// It's in meters. A pivot or a hoist has room for its frame.
pub fn Piece.bounds(self) -> Rectangle {
  (x, bottom, top) = match self {
    :pivot(x, y) => (x, y - 60, y + 15)
    :hoist(x, _, low, high) => (x, low - 35, high + 35)
    else => return (@block() else panic("every other piece is a block")).bounds
  }

  Rectangle {
    left: cm_to_meters(x - 30),
    right: cm_to_meters(x + 30),
    bottom: cm_to_meters(bottom),
    top: cm_to_meters(top),
  }
}
