// Checks a blueprint against the limits on a player's site. bylaws.stet states them for the proofs.
part of blueprint

const floor_thickness = 30
const wall_thickness = 50

pub table Flaw     | reason: Str {
  bad_title        | "A title has 1 to 40 characters."
  too_many_floors  | "A site has at most 6 floors."
  too_many_walls   | "A site has at most 4 walls."
  too_many_props   | "A site has at most 4 props."
  too_many_hangers | "A site has at most 4 pivots and hoists together."
  off_grid         | "Everything has to be on the 5 cm grid."
  off_site         | "Pieces have to stay within the site's width, from 0 to 20 m."
  bad_height       | "Pieces go at heights from 2 to 8 m, though a wall's top may reach 9."
  too_narrow       | "Floors and props are at least 0.5 m wide."
  too_short        | "A wall is at least 2 m tall."
  beyond_travel    | "A hoist has to start within its travel."
  floors_overlap   | "Floors can't overlap each other."
  door_adrift      | "The door has to stand on a floor, at least 1 m from its ends."
  bed_adrift       | "The bed has to stand on a floor, at least 1 m from its ends."
  bed_by_door      | "On one floor, the door and the bed have to be at least 2 m apart."
  too_many_girders | "A delivery has at most 4 girders."
  bad_length       | "A girder is 2 to 8 whole meters long."
  bad_buckets      | "A delivery has 0 to 4 buckets."
  bad_ropes        | "A delivery has 0 to 3 ropes."
  bad_bricks       | "A delivery has 0 to 20 bricks."
}

pub fn is_title(text: Str) -> Bool { not text.is_blank() and text.char_count() <= 40 }

// The first limit that it breaks, or none if it keeps them all.
pub fn Blueprint.flaw(self) -> Flaw? {
  claim (result is none) == keeps_bylaws(self)

  if @pieces.count(it => it is :floor(_, _, _)) > 6 { return :too_many_floors }
  if @pieces.count(it => it is :wall(_, _, _)) > 4 { return :too_many_walls }
  if @pieces.count(it => it is :prop(_, _, _)) > 4 { return :too_many_props }
  if @pieces.count(it => it.is_hanger()) > 4 { return :too_many_hangers }
  for piece in @pieces {
    if piece.flaw() is some(flaw) { return flaw }
  }

  if any_floors_overlap(@pieces) { return :floors_overlap }
  if not @bears(@door) { return :door_adrift }
  if not @bears(@bed) { return :bed_adrift }
  if @door.x % grid != 0 or @bed.x % grid != 0 { return :off_grid }
  if @door.floor == @bed.floor and (@door.x - @bed.x).abs() < 200 { return :bed_by_door }
  @delivery.flaw()
}

// A number from a link can be of any size, so each is bounded before there's any sum on it.
fn Piece.flaw(self) -> Flaw? {
  claim (result is none) == is_lawful(self)

  match self {
    :floor(left, right, top) | :prop(left, right, top) => {
      if not is_across(left) or not is_across(right) { return :off_site }
      if not is_in_height(top) { return :bad_height }
      if right - left < 50 { return :too_narrow }
      grid_flaw(left, right, top)
    }
    :wall(left, bottom, top) => {
      if not is_across(left, width: wall_thickness) { return :off_site }
      if not is_in_height(bottom) or not is_in_height(top, highest: 900) { return :bad_height }
      if top - bottom < 200 { return :too_short }
      grid_flaw(left, bottom, top)
    }
    :pivot(x, y) => hanger_flaw(x, y)
    :hoist(x, y, low, high) => {
      if hanger_flaw(x, y) is some(flaw) { return flaw }
      if not is_in_height(low) or not is_in_height(high) { return :bad_height }
      if y < low or y > high { return :beyond_travel }
      grid_flaw(low, high)
    }
  }
}

fn hanger_flaw(x: Int, y: Int) -> Flaw? {
  if not is_across(x) { return :off_site }
  if not is_in_height(y) { return :bad_height }
  grid_flaw(x, y)
}

fn is_across(x: Int, width: Size = 0) -> Bool { 0 <= x <= site_span - width }
fn is_in_height(y: Int, highest: Int = 800) -> Bool { 200 <= y <= highest }

fn grid_flaw(first: Int, second: Int, third: Int = 0) -> Flaw? {
  if first % grid == 0 and second % grid == 0 and third % grid == 0 { none } else { :off_grid }
}

fn any_floors_overlap(pieces: [Piece]) -> Bool {
  claim result == not are_all_apart(pieces)

  any later in 0..pieces.size {
    any earlier in 0..later { floors_overlap(pieces[later], pieces[earlier]) }
  }
}

fn floors_overlap(first: Piece, second: Piece) -> Bool {
  claim result == not are_apart(first, second)

  (:floor(left, right, top), :floor(other_left, other_right, other_top)) =
    (first, second) else return false
  left < other_right and other_left < right and (top - other_top).abs() < floor_thickness
}

fn Blueprint.bears(self, stand: Stand) -> Bool {
  @pieces.get(stand.floor) is some(:floor(left, right, _)) and left + 100 <= stand.x <= right - 100
}

fn Delivery.flaw(self) -> Flaw? {
  if @girders.size > 4 { return :too_many_girders }
  if @girders.any(length => length < 2 or length > 8) { return :bad_length }
  if @buckets < 0 or @buckets > 4 { return :bad_buckets }
  if @ropes < 0 or @ropes > 3 { return :bad_ropes }
  if @bricks < 0 or @bricks > 20 { return :bad_bricks }
  none
}
