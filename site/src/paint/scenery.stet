// The fixed parts of a site.
import browser
import ./brush {
  Pen, block, box, disc, glow, ink, lamplight, line, polygon, stroke, tag, trace_through,
}
import ../rules/building { Hanger, Site, net_height, site_width }
import ../rules/vector { Rectangle, Vector, xy }
import ../words { hanger_name }

const scaffold_color = "#464b80"
const steel = "#9aa3cf"

pub fn draw_site(pen: Pen, site: Site) {
  for floor in site.blocks_of(:floor) { draw_columns(pen, floor) }
  for wall in site.blocks_of(:wall) {
    draw_tower(pen, (wall.left + wall.right) / 2.0, wall.bottom, 0.2)
  }

  for hanger in site.hangers { draw_hanger(pen, hanger) }
  for prop in site.blocks_of(:prop) { draw_prop(pen, prop) }
  for floor in site.blocks_of(:floor) { draw_floor(pen, floor) }
  for wall in site.blocks_of(:wall) { draw_wall(pen, wall) }
  draw_door(pen, site.place_of(site.door))
}

fn draw_columns(pen: Pen, floor: Rectangle) {
  span = floor.right - floor.left - 0.9
  bays = (span / 3.2).ceil().to_int_clamped(1, 8)
  for bay in 0..=bays {
    // A narrow floor's columns come together under its middle.
    x = floor.left + 0.3 + if span < 0.4 { span / 2.0 } else { span * F64(bay) / F64(bays) }
    box(pen, xy(x, 0.0), xy(0.3, floor.bottom), "#3b3f72")
    box(pen, xy(x + 0.22, 0.0), xy(0.08, floor.bottom), "#4b5087")
  }
}

fn draw_floor(pen: Pen, floor: Rectangle) {
  block(pen, floor, "#8c90b8")
  block(pen, Rectangle { ..floor, bottom: floor.top - 0.07 }, "#cfd2ea")
  block(pen, Rectangle { ..floor, top: floor.bottom + 0.05 }, "#666a99")
}

// A prop has hazard stripes, and stands on a pole.
fn draw_prop(pen: Pen, prop: Rectangle) {
  middle = (prop.left + prop.right) / 2.0
  line(pen, [xy(middle, 0.0), xy(middle, prop.bottom)], scaffold_color, 0.09)
  block(pen, prop, "#e0b040")
  var x = prop.left
  while x + 0.26 < prop.right {
    stripe = [
      xy(x, prop.bottom),
      xy(x + 0.13, prop.bottom),
      xy(x + 0.26, prop.top),
      xy(x + 0.13, prop.top),
    ]
    polygon(pen, stripe, ink)
    x += 0.3
  }
}

fn draw_wall(pen: Pen, wall: Rectangle) {
  block(pen, wall, "#a85a4c")
  for course in 0..((wall.top - wall.bottom) / 0.2).round().to_int_clamped(0, 60) {
    y = wall.bottom + F64(course) * 0.2
    joint = wall.left + if course % 2 == 0 { 0.17 } else { 0.33 }
    line(pen, [xy(wall.left, y), xy(wall.right, y)], "#6b3a42", 0.025)
    line(pen, [xy(joint, y), xy(joint, min(y + 0.2, wall.top))], "#6b3a42", 0.025)
  }
}

fn draw_tower(pen: Pen, x: F64, height: F64, half_width: F64) {
  rungs = (height / 0.55).ceil().to_int_clamped(1, 30)
  zigzag = List.filled_by(rungs + 1, i => {
    xy(x + if i % 2 == 0 { half_width } else { -half_width }, height * F64(i) / F64(rungs))
  })

  line(pen, zigzag, scaffold_color, 0.035)
  for side in [x - half_width, x + half_width] {
    line(pen, [xy(side, 0.0), xy(side, height)], scaffold_color, 0.06)
  }
}

fn draw_hanger(pen: Pen, hanger: Hanger) {
  at = hanger.at
  match hanger.travel {
    :pivot => {
      draw_tower(pen, at.x, at.y - 0.6, 0.3)
      polygon(pen, [at + xy(0.0, 0.1), at + xy(-0.38, -0.62), at + xy(0.38, -0.62)], "#6870a8")
    }
    :hoist(low, high) => {
      draw_tower(pen, at.x, low - 0.3, 0.14)
      for side in [at.x - 0.14, at.x + 0.14] {
        line(pen, [xy(side, low - 0.3), xy(side, high + 0.3)], "#6870a8", 0.07)
      }

      for y in [low - 0.36, high + 0.24] { box(pen, xy(at.x - 0.26, y), xy(0.52, 0.12), steel) }
    }
  }
}

// This is drawn over the girder, at wherever the hanger has got to.
pub fn draw_pin(pen: Pen, hanger: Hanger, at: Vector) {
  if hanger.travel is :hoist(_, _) {
    box(pen, at - xy(0.2, 0.23), xy(0.4, 0.46), "#6870a8", rounding: 0.06)
  }

  disc(pen, at, 0.14, "#dfe3f7")
  disc(pen, at, 0.055, ink)
}

pub fn draw_hanger_names(pen: Pen, site: Site) {
  for index, hanger in site.hangers {
    foot = if hanger.travel is :hoist(low, _) { low - 0.7 } else { hanger.at.y - 1.3 }
    tag(
      pen,
      hanger_name(site, index),
      xy(hanger.at.x.clamp(0.6, site_width - 0.6), foot),
      0.23,
      steel,
    )
  }
}

fn draw_door(pen: Pen, sill: Vector) {
  glow(pen, sill + xy(0.0, 1.0), 2.2, "255 209 102", 0.22)
  box(pen, sill + xy(-0.62, 0.0), xy(1.24, 2.15), "#5b4468")
  box(pen, sill + xy(-0.52, 0.0), xy(1.04, 2.05), "#d9a057")
  leaf = [xy(-0.52, 0.0), xy(-0.52, 2.05), xy(-0.98, 2.15), xy(-0.98, 0.0)]
  polygon(pen, leaf.map(corner => sill + corner), "#7c5a6e")
  disc(pen, sill + xy(-0.88, 1.0), 0.04, lamplight)
}

// `dip` is where something is pressing into the net, and how deeply.
pub fn draw_net(pen: Pen, dip: Vector) {
  for strand in 0..2 {
    mesh =
      List.filled_by(81, i => net_point(i, dip) - xy(0.0, if i % 2 == strand { 0.3 } else { 0.0 }))
    line(pen, mesh, "rgb(110 220 190 / 0.45)", 0.02)
  }

  trace_through(pen, List.filled_by(81, i => net_point(i, dip) - xy(0.0, 0.3)))
  stroke(pen, "rgb(110 220 190 / 0.45)", 0.025)
  line(pen, List.filled_by(81, i => net_point(i, dip)), "#6edcbe", 0.045)
}

fn net_point(knot: Int, dip: Vector) -> Vector {
  x = F64(knot) * site_width / 80.0
  xy(x, net_height - dip.y * (-((x - dip.x) / 1.6).powi(2)).exp())
}
