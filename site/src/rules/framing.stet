// Where the slow replay's gauges and labels go, and how much of the site its camera takes in.
import ./building { site_width }
import ./easing { ease }
import ./figure { Figure }
import ./film { plain_drop, shot_at }
import ./layout { bucket_tops }
import ./night { Night }
import ./plan { Plan }
import ./replay { gap_ends, last_picture, near_misses }
import ./rig { Point, Rig }
import ./vector { Rectangle, Vector, centered, enclosing, xy }

// The whole site, from the crane down to the yard in front of it.
pub const whole_picture = Rectangle { left: 0.0, right: site_width, bottom: -1.6, top: 10.9 }

// This much is left clear around a gauge or a label, and inside the picture's edges.
const margin = Vector { x: 0.06, y: 0.06 }

fn all_above(bottom: F64) -> Rectangle { Rectangle { left: -50.0, right: 50.0, bottom, top: 50.0 } }

// The room for a gauge or a label. If it has a body, it's measured from that body's hanger.
pub data Panel { body: Size? = none, bounds: Rectangle }

fn Panel.anchor(self, rig: Rig, pose: [F64]) -> Vector {
  rig.place(pose, Point { body: @body else return Vector {}, offset: 0.0 })
}

pub fn Panel.place(self, rig: Rig, pose: [F64]) -> Rectangle { @bounds.moved(@anchor(rig, pose)) }

// There's a gauge for each girder, and a tension for each rope. The rest are for a fall.
pub data Framing {
  gauges: List<Panel> = [],
  tensions: List<Panel> = [],
  stride: Panel? = none,
  gap: Panel? = none,

  // If he fell past something that he could have stood on, an arrow goes by it, and has a note.
  arrow: List<Vector> = [],
  drop: Panel? = none,
}

pub fn Framing.panels(self) -> List<Panel> {
  @gauges + @tensions + [@stride, @gap, @drop].filter_map(it => it)
}

// Each panel gets one place for the whole replay, so that it never jumps about. A gauge stays
// lower than its hanger, where it leaves the girder in view.
pub fn frame_replay(built: Plan, night: Night) -> Framing {
  var framing = Framing {}
  for body in 0..night.rig.girders.size {
    gauge = Panel { body, bounds: centered(xy(0.0, -1.15), xy(2.2, 0.8)) }
    framing.gauges.push(
      gauge.clear_of(framing.in_the_way(gauge, built, night, 0) + [all_above(-0.68)])
    )
  }

  for index, rope in night.rig.ropes {
    place = rope.ends[0].pulley.toward(rope.ends[1].pulley, 0.5) - xy(0.0, 0.6 + 0.45 * F64(index))
    tension = Panel { bounds: centered(place, xy(1.3, 0.36)) }
    framing.tensions.push(tension.clear_of(framing.in_the_way(tension, built, night, 0)))
  }

  :in_net(misstep) = night.ending else return framing
  (from, to) = gap_ends(misstep)
  facing = F64(night.frames[night.last_tick()].walker.facing.sign)
  framing.stride = framing.last_label(built, night, from + xy(-facing * 1.4, 0.85), xy(1.9, 0.33))
  if misstep.nearest is not none {
    framing.gap = framing.last_label(built, night, gap_label_place(from, to, facing), xy(2.3, 0.45))
  }

  missed = near_misses(built.site, night).first_where(it => it.is_walkable) else return framing
  path = plain_drop(night).path()
  framing.arrow = path[..min(missed.tick + 14, path.size)]

  // The note goes under what he missed, and beside the arrow.
  passing = path[missed.tick]
  tip = centered(passing + xy(facing * 0.15, -1.0), xy(1.0, 2.0))
  framing.drop = framing.last_label(
    built,
    night,
    passing + xy(facing * 2.7, -1.0),
    xy(3.8, 0.76),
    also: [all_above(passing.y - 0.35), tip],
  )
  framing
}

// A label that shows only once he has fallen.
fn Framing.last_label(
  self,
  built: Plan,
  night: Night,
  wanted: Vector,
  size: Vector,
  also: [Rectangle] = [],
) -> Panel {
  label = Panel { bounds: centered(wanted, size) }
  off_site = [-site_width, site_width].map(x => whole_picture.moved(xy(x, 0.0)))
  label.clear_of(@in_the_way(label, built, night, night.last_tick()) + off_site + also)
}

// What a new panel mustn't cover, measured as its own bounds are. That's the misstep, and all the
// room that each bucket and each other panel passes through from `first_tick` on.
fn Framing.in_the_way(
  self,
  panel: Panel,
  built: Plan,
  night: Night,
  first_tick: Int,
) -> List<Rectangle> {
  passed = night.frames[first_tick..].map(frame => {
    anchor = panel.anchor(night.rig, frame.pose)
    @figures(built, night.rig, frame.pose).map(it => it.moved(-anchor))
  })

  last_anchor = panel.anchor(night.rig, night.frames[night.last_tick()].pose)
  List.filled_by(passed[0].size, thing => enclosing(passed.map(it => it[thing])))
    + misstep_bounds(night).map(it => it.moved(-last_anchor))
}

// Moves a panel as little as it can, to where it covers none of these.
fn Panel.clear_of(self, obstacles: [Rectangle]) -> Panel {
  (wanted, size) = (@bounds.center(), @bounds.size())
  barred = obstacles.map(it => it.grown(size / 2.0 + margin))
  xs = [wanted.x] + barred.flat_map(it => [it.left, it.right])
  ys = [wanted.y] + barred.flat_map(it => [it.bottom, it.top])
  free = xs
    .flat_map(x => ys.map(y => xy(x, y)))
    .filter(
      spot => not barred.any(it => it.left < spot.x < it.right and it.bottom < spot.y < it.top)
    )

  nearest =
    free.min_by(spot => spot.distance(wanted)) else panic("the leftmost spot is always free")
  Panel { ..self, bounds: centered(nearest, size) }
}

// Everything that has a figure on it.
fn Framing.figures(self, built: Plan, rig: Rig, pose: [F64]) -> List<Rectangle> {
  bucket_tops(built, rig, pose).map(top => centered(top - xy(0.0, 0.425), xy(0.76, 0.85)))
    + @panels().map(panel => panel.place(rig, pose))
}

// In a replay he's either on his feet or lying in the net, where he's nearer and so looks larger.
fn sleeper_bounds(figure: Figure) -> Rectangle {
  if figure.lean == 0.0 {
    centered(figure.foot + xy(0.12 * figure.facing, 0.85), xy(1.16, 1.9))
  } else {
    centered(figure.foot + xy(-1.35 * figure.facing, 0.1), xy(2.8, 1.6))
  }
}

// Him, wherever the last picture has him, and the far end of the gap.
fn misstep_bounds(night: Night) -> List<Rectangle> {
  picture = last_picture(night) else return []
  var bounds: List<Rectangle> = [
    sleeper_bounds(picture.him.figure),
    centered(gap_ends(picture.misstep).1, xy(0.15, 0.15)),
  ]
  if picture.faint is some(figure) { bounds.push(sleeper_bounds(figure)) }
  bounds
}

// The figure goes past his reach and ahead of the line, where it hides neither end.
fn gap_label_place(from: Vector, to: Vector, facing: F64) -> Vector {
  middle = from.toward(to, 0.5)
  if (to.x - from.x).abs() > 3.0 { return middle + xy(0.0, 0.5) }
  xy(to.x + facing * 1.5, max(middle.y, to.y + 0.5))
}

// What the camera takes in. It closes in on the misstep as it comes, but only as far as it can
// without losing anything. It looks past the site's edges only for something that's gone there.
pub fn Framing.camera(self, built: Plan, night: Night, time: F64) -> Rectangle {
  var zoom = 1.0, focus = whole_picture.center()
  if night.ending is :in_net(misstep) {
    (last, (from, to)) = (F64(night.last_tick()), gap_ends(misstep))
    closest = min(6.0 / max(from.distance(to), 1.0), zoom_to_fit(@needed(built, night, last)))
    zoom += (closest.clamp(1.0, 1.7) - 1.0) * ease(1.0 - (last - time) / 40.0)
    focus = from.toward(to, 0.5)
  }

  needed = @needed(built, night, time)
  size = whole_picture.size() / min(zoom, zoom_to_fit(needed))
  on_site = leeway(whole_picture, whole_picture.size() - size).nearest_to(focus)
  centered(leeway(needed, size - needed.size()).nearest_to(on_site), size)
}

// What has to be in the picture at this time.
fn Framing.needed(self, built: Plan, night: Night, time: F64) -> Rectangle {
  shot = shot_at(night, time)
  things = @figures(built, night.rig, shot.pose) + misstep_bounds(night)
  enclosing(things + [sleeper_bounds(shot.figure)]).grown(margin * 2.0)
}

fn zoom_to_fit(bounds: Rectangle) -> F64 {
  min(whole_picture.size().x / bounds.size().x, whole_picture.size().y / bounds.size().y)
}

// Where the camera's center can be, if it has this much to spare around the center of `bounds`.
fn leeway(bounds: Rectangle, spare: Vector) -> Rectangle {
  centered(bounds.center(), xy(max(spare.x, 0.0), max(spare.y, 0.0)))
}
