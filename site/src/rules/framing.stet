// Where the slow replay's gauges and labels go, and how much of the site its camera takes in.
import ./building { site_width }
import ./film { ease }
import ./night { Night }
import ./plan { Plan }
import ./replay { gap_ends }
import ./rig { Point, Rig }
import ./vector { Rectangle, Vector, centered, xy }

// The whole site, from the crane down to the yard in front of it.
pub const whole_picture = Rectangle { left: 0.0, right: site_width, bottom: -1.6, top: 10.9 }

// The room for a gauge or a label. If it has a body, it's measured from that body's hanger.
pub data Panel { body: Size? = none, bounds: Rectangle }

pub fn Panel.place(self, rig: Rig, pose: [F64]) -> Rectangle {
  @bounds.moved(rig.place(pose, Point { body: @body else return @bounds, offset: 0.0 }))
}

// There's a gauge for each girder, and a tension for each rope. The rest are for a fall.
pub data Framing {
  gauges: List<Panel> = [],
  tensions: List<Panel> = [],
  stride: Panel? = none,
  gap: Panel? = none,
}

pub fn Framing.panels(self) -> List<Panel> {
  @gauges + @tensions + [@stride, @gap].filter_map(it => it)
}

pub fn frame_replay(built: Plan, night: Night) -> Framing {
  var framing = Framing {}
  for body in 0..night.rig.girders.size {
    framing.gauges.push(Panel { body, bounds: centered(xy(0.0, -1.15), xy(2.2, 0.8)) })
  }

  for index, rope in night.rig.ropes {
    place = rope.ends[0].pulley.toward(rope.ends[1].pulley, 0.5) - xy(0.0, 0.6 + 0.45 * F64(index))
    framing.tensions.push(Panel { bounds: centered(place, xy(1.3, 0.36)) })
  }

  :in_net(misstep) = night.ending else return framing
  (from, to) = gap_ends(misstep)
  facing = F64(night.frames[night.last_tick()].walker.facing.sign)
  framing.stride = Panel { bounds: centered(from + xy(-facing * 1.4, 0.85), xy(1.9, 0.33)) }
  if misstep.nearest is not none {
    framing.gap = Panel { bounds: centered(gap_label_place(from, to, facing), xy(2.3, 0.45)) }
  }

  framing
}

// The figure goes past his reach and ahead of the line, where it hides neither end.
fn gap_label_place(from: Vector, to: Vector, facing: F64) -> Vector {
  middle = from.toward(to, 0.5)
  if (to.x - from.x).abs() > 3.0 { return middle + xy(0.0, 0.5) }
  xy(to.x + facing * 1.5, max(middle.y, to.y + 0.5))
}

// What the camera takes in. It closes in on the misstep as it comes, but not so far as to lose
// either side of the gap.
pub fn Framing.camera(self, built: Plan, night: Night, time: F64) -> Rectangle {
  :in_net(misstep) = night.ending else return whole_picture
  (from, to) = gap_ends(misstep)
  closest = (6.0 / max(from.distance(to), 1.0)).clamp(1.0, 1.7)
  nearness = ease(1.0 - (F64(night.last_tick()) - time) / 40.0)
  size = whole_picture.size() / (1.0 + (closest - 1.0) * nearness)
  centered(
    centered(whole_picture.center(), whole_picture.size() - size).nearest_to(from.toward(to, 0.5)),
    size,
  )
}
