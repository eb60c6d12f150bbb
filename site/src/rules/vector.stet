// A point or a direction, in meters, with y pointing up.
pub data Vector { x: F64 = 0.0, y: F64 = 0.0 }
pub Vector is vector

pub fn xy(x: F64, y: F64) -> Vector { Vector { x, y } }

// The direction at this angle, which is in radians and counterclockwise.
pub fn heading(angle: F64) -> Vector { xy(angle.cos(), angle.sin()) }

pub fn Vector.length(self) -> F64 { (@x * @x + @y * @y).sqrt() }
pub fn Vector.distance(self, other: Vector) -> F64 { (other - self).length() }
pub fn Vector.dot(self, other: Vector) -> F64 { @x * other.x + @y * other.y }
pub fn Vector.cross(self, other: Vector) -> F64 { @x * other.y - @y * other.x }

// A vector of zero has no direction, and stays zero.
pub fn Vector.unit(self) -> Vector {
  if @length() == 0.0 { self } else { self / @length() }
}

pub fn Vector.toward(self, other: Vector, fraction: F64) -> Vector {
  self + (other - self) * fraction
}

pub data Segment { from: Vector, to: Vector }

pub fn Segment.nearest_to(self, point: Vector) -> Vector {
  span = @to - @from
  @from + span * ((point - @from).dot(span) / span.dot(span)).clamp(0.0, 1.0)
}

pub data Rectangle { left: F64, right: F64, bottom: F64, top: F64 }

pub fn centered(center: Vector, size: Vector) -> Rectangle {
  (low, high) = (center - size / 2.0, center + size / 2.0)
  Rectangle { left: low.x, right: high.x, bottom: low.y, top: high.y }
}

pub fn Rectangle.center(self) -> Vector { xy(@left + @right, @bottom + @top) / 2.0 }
pub fn Rectangle.size(self) -> Vector { xy(@right - @left, @top - @bottom) }
pub fn Rectangle.moved(self, shift: Vector) -> Rectangle { centered(@center() + shift, @size()) }

pub fn Rectangle.grown(self, margin: Vector) -> Rectangle {
  centered(@center(), @size() + margin * 2.0)
}

// The smallest rectangle that holds all of these.
pub fn enclosing(parts: [Rectangle]) -> Rectangle {
  require not parts.is_empty()

  var all = parts[0]
  for it in parts {
    (all.left, all.right) = (min(all.left, it.left), max(all.right, it.right))
    (all.bottom, all.top) = (min(all.bottom, it.bottom), max(all.top, it.top))
  }

  all
}

pub fn Rectangle.nearest_to(self, point: Vector) -> Vector {
  xy(point.x.clamp(@left, @right), point.y.clamp(@bottom, @top))
}

pub fn Rectangle.has(self, point: Vector) -> Bool { @nearest_to(point) == point }

pub fn Rectangle.corners(self) -> List<Vector> {
  [xy(@left, @bottom), xy(@right, @bottom), xy(@right, @top), xy(@left, @top)]
}

// Two that only touch don't overlap, whichever way their edges were rounded.
pub fn Rectangle.overlaps(self, other: Rectangle) -> Bool {
  width = min(@right, other.right) - max(@left, other.left)
  height = min(@top, other.top) - max(@bottom, other.bottom)
  width > 0.001 and height > 0.001
}
