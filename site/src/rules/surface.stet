// What the sleepwalker can feel of the site. Everything here is in whole millimeters, with y
// pointing up, so that his rules are exact and can be proved.
import ./conduct { can_stand, gap_squared, height, is_no_further, is_real }

pub data Spot { x: Int, y: Int }

pub fn Spot.distance_squared(self, other: Spot) -> Int {
  (other.x - @x) * (other.x - @x) + (other.y - @y) * (other.y - @y)
}

// The top of a floor or of a girder.
pub data Surface { left: Spot, right: Spot } where left.x < right.x

// His slippers hold on a slope of up to 3 in 5, which is about 31 degrees.
pub fn Surface.is_walkable(self) -> Bool {
  5 * (@right.y - @left.y).abs() <= 3 * (@right.x - @left.x)
}

// Whether he could stand on this surface at `x`.
pub fn Surface.bears(self, x: Int) -> Bool { @is_walkable() and @left.x <= x <= @right.x }

// Beyond either end, this is the height of that end.
pub fn Surface.height_at(self, x: Int) -> Int {
  claim if x <= @left.x { result == @left.y }
  claim if x >= @right.x { result == @right.y }
  claim min(@left.y, @right.y) <= result <= max(@left.y, @right.y)
  claim result == height(self, x)

  // In between, it's less than a millimeter from the straight line that joins them.
  spec run = @right.x - @left.x
  claim if @left.x <= x <= @right.x {
    -run < (result - @left.y) * run - (@right.y - @left.y) * (x - @left.x) < run
  }

  if x <= @left.x { return @left.y }
  if x >= @right.x { return @right.y }
  @left.y + (@right.y - @left.y) * (x - @left.x) / (@right.x - @left.x)
}

pub fn Surface.spot_at(self, x: Int) -> Spot { Spot { x, y: @height_at(x) } }

pub data Wall { left: Int, right: Int, bottom: Int, top: Int }

// A place to put a foot. `surface` is an index into the site's list of surfaces.
pub data Foothold { surface: Size, spot: Spot }

// Finds the foothold nearest to `foot` whose x is from `low` to `high`. It tries every millimeter,
// which is cheap enough because he looks further than his stride only as he falls.
pub fn nearest_foothold(surfaces: [Surface], foot: Spot, low: Int, high: Int) -> Foothold? {
  claim if result is some(found) { is_real(found, surfaces) and low <= found.spot.x <= high }
  claim every surface in surfaces {
    every x in low..=high {
      if can_stand(surface, x) { is_no_further(result, foot, x, height(surface, x)) }
    }
  }

  var best: Foothold? = none
  for index, surface in surfaces {
    spot = surface.nearest_spot(foot, low, high) else continue
    if not is_as_near(best, foot, spot) { best = Foothold { surface: index, spot } }
  }

  best
}

fn is_as_near(foothold: Foothold?, foot: Spot, other: Spot) -> Bool {
  foothold is some(it) and foot.distance_squared(it.spot) <= foot.distance_squared(other)
}

fn Surface.nearest_spot(self, foot: Spot, low: Int, high: Int) -> Spot? {
  claim if result is some(spot) {
    can_stand(self, spot.x) and low <= spot.x <= high and spot.y == height(self, spot.x)
  }

  claim every x in low..=high {
    if can_stand(self, x) {
      result is some(spot)
        and gap_squared(foot, spot.x, spot.y) <= gap_squared(foot, x, height(self, x))
    }
  }

  (first, last) = (max(low, @left.x), min(high, @right.x))
  if not @is_walkable() or first > last { return none }

  var best = @spot_at(first)
  for x in first..=last {
    spot = @spot_at(x)
    if foot.distance_squared(spot) < foot.distance_squared(best) { best = spot }
  }

  best
}
