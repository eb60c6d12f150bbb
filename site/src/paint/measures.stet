// The slow replay's instruments: a gauge on each girder, his stride, and the gap that he met.
import browser
import math { pi }
import ./brush { Pen, box, chalk, disc, label, lamplight, line, polygon, stroke, tag_within }
import ./parts { girder_color, rope_color }
import ../rules/film { Shot }
import ../rules/framing { Framing }
import ../rules/machine { Balance }
import ../rules/night { Frame, gap_in_centimeters }
import ../rules/replay { gap_ends }
import ../rules/rig { Rig }
import ../rules/units { mm_to_meters }
import ../rules/vector { Vector, xy }
import ../rules/walker { Misstep, stride }
import ../words { cm_to_text, stride_length }

const forward_color = "#6edcbe"
const backward_color = "#ff8c9c"

pub fn draw_gauges(pen: Pen, framing: Framing, rig: Rig, pose: [F64], frame: Frame) {
  for rope, panel in framing.tensions {
    tag_within(pen, "{frame.tensions[rope].to_fixed(0)} kg", panel.bounds, rope_color)
  }

  for body, panel in framing.gauges {
    // A gauge may have had to move away from its hanger, so its rim says whose it is.
    bounds = panel.place(rig, pose)
    box(pen, xy(bounds.left, bounds.bottom), bounds.size(), "#0c0e26", rounding: 0.14)
    stroke(pen, girder_color(rig.girders[body].number), 0.03)
    draw_gauge(pen, bounds.center(), frame.balances[body], rig.bodies[body].turns)
  }
}

// The two sides share one bar, so the girder is balanced when they meet at the middle mark.
fn draw_gauge(pen: Pen, center: Vector, balance: Balance, turns: Bool) {
  (left, width) = (center + xy(-0.95, -0.26), 1.9)
  box(pen, left, xy(width, 0.14), backward_color)
  box(pen, left, xy(width * balance.forward_share(), 0.14), forward_color)
  line(pen, [center - xy(0.0, 0.33), center - xy(0.0, 0.05)], chalk, 0.03)

  label(
    pen,
    balance.forward.to_fixed(0),
    center + xy(-0.42, 0.14),
    0.27,
    forward_color,
    widest: 0.66,
  )
  label(
    pen,
    balance.backward.to_fixed(0),
    center + xy(0.42, 0.14),
    0.27,
    backward_color,
    widest: 0.66,
  )
  draw_arrowhead(pen, center + xy(-0.86, 0.14), if turns { -1.0 } else { 1.0 }, forward_color)
  draw_arrowhead(pen, center + xy(0.86, 0.14), -1.0, backward_color)
}

fn draw_arrowhead(pen: Pen, center: Vector, up: F64, color: Str) {
  corners = [xy(-0.09, -0.08 * up), xy(0.09, -0.08 * up), xy(0.0, 0.08 * up)]
  polygon(pen, corners.map(corner => center + corner), color)
}

// Half a disc, which covers everywhere that his next step could reach.
pub fn draw_stride(pen: Pen, shot: Shot) {
  (foot, facing) = (shot.figure.foot, shot.figure.facing)
  pen.begin_path()
  pen.arc(
    foot.x,
    foot.y,
    mm_to_meters(stride),
    -facing * pi / 2.0,
    facing * pi / 2.0,
    counterclockwise: facing < 0.0,
  )
  pen.close_path()
  pen.fill_style = "rgb(255 209 102 / 0.2)"
  pen.fill()
  stroke(pen, lamplight, 0.025)
}

pub fn draw_gap_line(pen: Pen, misstep: Misstep) {
  (from, to) = gap_ends(misstep)
  line(pen, [from, to], backward_color, 0.06)
}

pub fn draw_gap_labels(pen: Pen, framing: Framing, misstep: Misstep) {
  if framing.stride is some(panel) {
    tag_within(pen, "stride {stride_length()}", panel.bounds, lamplight)
  }

  gap = gap_in_centimeters(misstep) else return
  (from, to) = gap_ends(misstep)
  for end in [from, to] { disc(pen, end, 0.075, chalk) }
  if framing.gap is some(panel) {
    tag_within(pen, "gap {cm_to_text(gap)}", panel.bounds, backward_color)
  }
}
