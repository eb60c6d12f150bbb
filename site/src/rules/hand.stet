// What the pointer picks up at a point, and what it means to let go of that somewhere else.
import ./building { Hanger, girder_radius, hole_spacing, last_notch }
import ./change { Change }
import ./layout {
  bucket_drop, bucket_lines, bucket_middle, button_offset, button_radius, girder_axis, hole_place,
  is_in_yard, side_by_side, yard_bricks, yard_buckets, yard_ropes,
}
import ./plan { Column, Hole, Hook, Mount, Plan, Tie }
import ./vector { Segment, Vector, centered, xy }

// How near the pointer has to be to take hold of each thing, in meters.
const grab_girder = 0.45
const grab_knot = 0.22
const grab_bucket = 0.42
const grab_button = 0.3

// The same in the yard, for a row of buckets or ropes, for one in the row, and for the pile.
const grab_row = 1.0
const grab_spare = 0.5
const grab_pile = 1.2

// How near a thing has to be let go, in meters, to go to its place.
const rope_to_hole = 0.6
const bucket_to_hole = 0.8
const brick_to_bucket = 0.7
const girder_to_hanger = 1.2

// A girder that doesn't fit where it's let go can slide by this many holes, to where it does.
const longest_slide = 3.5

// `grip` goes from a girder's left end to the pointer. An index is none for a part from the yard.
pub type Held =
  | girder(number: Size, grip: Vector)
  | bucket(index: Size?)
  | brick
  | coil
  | rope_end(from: Hole, tie: Size?)
  | counterweight_knot(bucket: Size)

pub type Target = part(Held) | button(Change)

// What's under the pointer. Buttons lie over everything, and other small things over the girders.
// Of two knots in one place, the later is drawn on top.
pub fn target_at(built: Plan, point: Vector) -> Target? {
  handles = small_targets(built).reversed()
  for it in handles {
    if it.target is :button(_) and it.place.distance(point) <= button_radius { return it.target }
  }

  nearest = handles.min_by(it => it.place.distance(point) - it.radius)
  if nearest is some(it) and it.covers(point) { return it.target }

  number = try List
    .filled_by(built.mounts.size, i => i)
    .min_by(i => { girder_axis(built, i).nearest_to(point).distance(point) })
  axis = girder_axis(built, number)
  if axis.nearest_to(point).distance(point) > grab_girder { return none }
  :part(:girder(number, point - axis.from))
}

data Handle { place: Vector, radius: F64, target: Target }

fn small_targets(built: Plan) -> List<Handle> {
  var handles = List<Handle>()
  if built.spare_buckets() > 0 { handles.push(part_at(yard_buckets, grab_row, :bucket(none))) }
  if built.spare_ropes() > 0 { handles.push(part_at(yard_ropes, grab_row, :coil)) }
  if built.pile > 0 { handles.push(part_at(yard_bricks, grab_pile, :brick)) }

  // A long row reaches past its middle's handle.
  for place in side_by_side(yard_buckets, built.spare_buckets()) {
    handles.push(part_at(place, grab_spare, :bucket(none)))
  }

  for place in side_by_side(yard_ropes, built.spare_ropes()) {
    handles.push(part_at(place, grab_spare, :coil))
  }

  for index, tie in built.ties {
    handles.push(part_at(hole_place(built, tie.from), grab_knot, :rope_end(tie.to, index)))
    handles.push(part_at(hole_place(built, tie.to), grab_knot, :rope_end(tie.from, index)))
  }

  for index, bucket in built.buckets {
    middle = bucket_middle(built, bucket.hook)
    handles.push(part_at(middle, grab_bucket, :bucket(index)))
    handles.push(button_at(middle - button_offset, :fill(index, bucket.bricks - 1)))
    handles.push(button_at(middle + button_offset, :fill(index, bucket.bricks + 1)))
    if bucket.hook.column is not none {
      handles.push(
        part_at(hole_place(built, bucket.hook.hole), grab_knot, :counterweight_knot(index))
      )
    }
  }

  handles
}

fn Handle.covers(self, point: Vector) -> Bool { @place.distance(point) <= @radius }

fn part_at(place: Vector, radius: F64, held: Held) -> Handle {
  Handle { place, radius, target: :part(held) }
}

fn button_at(place: Vector, change: Change) -> Handle {
  Handle { place, radius: grab_button, target: :button(change) }
}

// A rope has two ends, so tying the first leaves the other in the hand.
pub type Drop = make(Change) | keep_holding(Held) | put_back

pub fn drop_at(built: Plan, held: Held, point: Vector) -> Drop {
  // A part that hasn't left its place stays there, even if it's as near to another.
  if small_targets(built).any(it => it.target == :part(held) and it.covers(point)) {
    return :put_back
  }

  if is_in_yard(point) { return :make(removal(built, held) else return :put_back) }
  if held is :coil {
    return :keep_holding(:rope_end(hole_near(built, point) else return :put_back, none))
  }

  :make(placement(built, held, point) else return :put_back)
}

fn removal(built: Plan, held: Held) -> Change? {
  match held {
    :girder(number, _) if built.mounts[number] is not none => :take_down(number)
    :bucket(some(index)) | :counterweight_knot(index) => :remove_bucket(index)
    :rope_end(_, some(index)) => :remove_tie(index)
    else => none
  }
}

fn placement(built: Plan, held: Held, point: Vector) -> Change? {
  match held {
    :girder(number, grip) => :hang(number, try mount_near(built, number, point - grip, point))
    :bucket(none) => :add_bucket(Hook { hole: try hole_for_bucket(built, point) })
    :bucket(some(index)) => :move_bucket(index, try moved_hook(built, index, point))
    :brick => {
      index = try bucket_near(built, point)
      :fill(index, built.buckets[index].bricks + 1)
    }
    :coil => none
    :rope_end(from, some(index)) => :move_tie(index, Tie { from, to: try hole_near(built, point) })
    :rope_end(from, none) => match hole_near(built, point) {
      some(to) => :add_tie(Tie { from, to })
      none => :add_bucket(Hook { hole: from, column: column_at(point) })
    }
    :counterweight_knot(index) => {
      :move_bucket(index, Hook { ..built.buckets[index].hook, hole: try hole_near(built, point) })
    }
  }
}

// A counterweight that's dropped in the open stays on its rope. A bucket that hangs on a line can
// be slid along at its own height.
fn moved_hook(built: Plan, index: Size, point: Vector) -> Hook? {
  hook = built.buckets[index].hook
  if hole_for_bucket(built, point) is some(hole) { return Hook { hole } }
  if hook.column is not none { return Hook { ..hook, column: column_at(point) } }
  Hook { hole: try hole_for_bucket(built, point - bucket_lines(built)[index]) }
}

pub fn column_at(point: Vector) -> Column { (point.x / hole_spacing).round().to_int_clamped(1, 39) }

fn hole_near(built: Plan, point: Vector, reach: F64 = rope_to_hole) -> Hole? {
  hole = try built.holes().min_by(it => hole_place(built, it).distance(point))
  if hole_place(built, hole).distance(point) <= reach { hole } else { none }
}

fn bucket_near(built: Plan, point: Vector) -> Size? {
  distances = built.buckets.map(it => bucket_middle(built, it.hook).distance(point))
  index = try List.filled_by(distances.size, i => i).min_by(i => distances[i])
  if distances[index] < brick_to_bucket { index } else { none }
}

// People aim either at the hole or at where the bucket will hang, so this looks between the two.
fn hole_for_bucket(built: Plan, point: Vector) -> Hole? {
  hole_near(built, point - bucket_drop / 2.0, reach: bucket_to_hole)
}

// Finds how to hang a girder whose left end is being held at `left`. It slides to a hole that fits,
// and otherwise gives the nearest hole, for the plan to refuse.
fn mount_near(built: Plan, number: Size, left: Vector, pointer: Vector) -> Mount? {
  length = built.site.supplies.girders[number]
  hanger = first_choice_hanger(built, number, left, pointer)
    else try second_choice_hanger(built, number, left)
  aimed = (built.site.hangers[hanger].at.x - left.x) / hole_spacing
  var mounts = List.filled_by(last_notch(length) + 1, notch => Mount { hanger, notch })
  mounts.sort_by(it => (F64(it.notch) - aimed).abs())
  fitting = mounts.first_where(
    it => (F64(it.notch) - aimed).abs() <= longest_slide and built.obstacle(number, it) is none
  )
  fitting else mounts[0]
}

// A girder reaches across whatever is this near the line of its holes. The extra millimeter keeps
// rounding from deciding a drop at the very edge.
const girder_reach = Vector { x: girder_radius + 0.001, y: 0.301 }

// Of the hangers that a girder reaches across, this is its own, or else the free one that's nearest
// the pointer. A hoist counts only where it starts.
fn first_choice_hanger(built: Plan, number: Size, left: Vector, pointer: Vector) -> Size? {
  (hangers, span) = (built.site.hangers, xy(F64(built.site.supplies.girders[number]), 0.0))
  reached = centered(left + span / 2.0, span).grown(girder_reach)
  if built.mounts[number] is some(own) and reached.has(hangers[own.hanger].at) { return own.hanger }
  List
    .filled_by(hangers.size, i => i)
    .filter(i => reached.has(hangers[i].at) and not built.mounts.any(it => it?.hanger == i))
    .min_by(i => hangers[i].at.distance(pointer))
}

// If there's no first choice, it's the hanger that's nearest any of the holes, even if it's taken.
fn second_choice_hanger(built: Plan, number: Size, left: Vector) -> Size? {
  length = built.site.supplies.girders[number]
  holes = List.filled_by(last_notch(length) + 1, notch => left + xy(F64(notch) * hole_spacing, 0.0))
  hangers = built.site.hangers
  hanger = try List.filled_by(hangers.size, i => i).min_by(i => distance_to(hangers[i], holes))
  if distance_to(hangers[hanger], holes) > girder_to_hanger { none } else { hanger }
}

// How far a hanger is from the nearest of a girder's holes. Anywhere along a hoist's track will do.
fn distance_to(hanger: Hanger, holes: [Vector]) -> F64 {
  place = match hanger.travel {
    :pivot => hanger.at
    :hoist(low, high) => xy(hanger.at.x, holes[0].y.clamp(low, high))
  }

  holes.map(hole => hole.distance(place)).min_by(it => it) else panic("a girder has holes")
}
