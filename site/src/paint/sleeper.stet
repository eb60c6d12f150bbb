// The man in pajamas, and his bed.
import browser
import math { pi }
import ./brush { Pen, box, chalk, disc, glow, ink, line, polygon, stroke }
import ../rules/building { Site, site_width }
import ../rules/figure { Figure }
import ../rules/walker { Facing }
import ../rules/vector { Vector, xy }

const skin = "#f4c7a1"
const cap_red = "#e5536b"
const hip = Vector { x: 0.0, y: 0.72 }
const shoulder = Vector { x: 0.02, y: 1.18 }

// Out in front of the site he's nearer, so he looks larger and shades what's behind him.
fn nearness(figure: Figure) -> F64 { 1.0 + 0.5 * figure.out_front }

// He's drawn facing right with his feet at the origin, and then moved into place.
pub fn draw_sleeper(pen: Pen, figure: Figure) {
  pen.save()
  pen.translate(figure.foot.x, figure.foot.y)
  pen.scale(figure.facing * nearness(figure), nearness(figure))
  pen.rotate(figure.lean)
  if figure.out_front > 0.0 {
    glow(pen, xy(0.0, 0.75), 1.25, "4 5 20", 0.9 * figure.out_front)
  }

  draw_leg(pen, figure, figure.gait + pi, "#9fb4dc")
  pen.save()
  pen.translate(0.0, -0.035 * figure.swing * figure.gait.sin().powi(2))
  draw_arm(pen, 0.07, "#9fb4dc")
  pen.restore()
  draw_leg(pen, figure, figure.gait, "#e4edff")
  pen.translate(0.0, -0.035 * figure.swing * figure.gait.sin().powi(2))
  draw_striped(pen, [hip + xy(0.0, 0.06), shoulder - xy(0.0, 0.06)], 0.38, "#e4edff")
  draw_head(pen, figure)
  draw_arm(pen, -0.02, "#e4edff")
  pen.restore()
  draw_snores(pen, figure)
}

pub fn draw_faint_sleeper(pen: Pen, figure: Figure) {
  pen.global_alpha = 0.3
  draw_sleeper(pen, figure)
  pen.global_alpha = 1.0
}

// Narrower and narrower strokes on one path make stripes that run along it.
fn draw_striped(pen: Pen, points: [Vector], width: F64, cloth: Str) {
  line(pen, points, cloth, width)
  pen.line_cap = :butt
  stroke(pen, "#4f7fd6", width * 0.62)
  stroke(pen, cloth, width * 0.24)
  pen.line_cap = :round
}

fn draw_leg(pen: Pen, figure: Figure, phase: F64, cloth: Str) {
  ahead = 0.28 * figure.swing * phase.sin()
  lift = 0.1 * figure.swing * max(phase.cos(), 0.0)
  ankle = xy(ahead, 0.1 + lift + ahead * figure.slope * figure.facing)
  knee = hip.toward(ankle, 0.5) + xy(0.02 + lift, 0.0)
  draw_striped(pen, [hip, knee, ankle], 0.18, cloth)
  line(pen, [ankle + xy(-0.04, -0.05), ankle + xy(0.14, -0.05)], cap_red, 0.1)
}

fn draw_arm(pen: Pen, raise: F64, cloth: Str) {
  wrist = shoulder + xy(0.44, raise - 0.02)
  line(pen, [wrist, wrist + xy(0.1, -0.04)], skin, 0.09)
  draw_striped(pen, [shoulder - xy(0.0, 0.04), wrist - xy(0.03, 0.0)], 0.14, cloth)
}

fn draw_head(pen: Pen, figure: Figure) {
  head = xy(0.03, 1.47)
  disc(pen, head, 0.19, skin)
  disc(pen, head + xy(0.19, 0.0), 0.055, "#eeac8c")
  line(pen, [xy(0.05, 0.05), xy(0.09, 0.025), xy(0.13, 0.05)].map(it => head + it), ink, 0.02)
  line(pen, [head + xy(0.09, -0.08), head + xy(0.18, -0.07)], "#8a6a58", 0.05)

  tip = head + xy(-0.42, 0.02 + 0.04 * figure.swing * (2.0 * figure.gait).sin())
  cap = [xy(0.14, 0.14), xy(-0.02, 0.32), xy(-0.26, 0.28)].map(it => head + it)
  polygon(pen, cap + [tip, head + xy(-0.24, 0.12), head + xy(-0.18, 0.0)], cap_red)
  line(pen, [head + xy(0.13, 0.15), head + xy(-0.18, 0.02)], chalk, 0.07)
  disc(pen, tip, 0.065, chalk)
}

// A snore is drawn as a line, since text that changes size in every frame is slow to draw.
const z_shape = [xy(-1.0, 1.0), xy(1.0, 1.0), xy(-1.0, -1.0), xy(1.0, -1.0)]

fn draw_snores(pen: Pen, figure: Figure) {
  head =
    figure.foot + xy(-figure.facing * figure.lean.sin(), figure.lean.cos()) * 1.5 * nearness(figure)
  for snore in 0..3 {
    age = (figure.seconds * 0.3 + (F64(snore) + 0.4) / 3.0).floor_mod(1.0)
    place = head + xy(0.25 + age * 0.5, 0.3 + age * 0.7)
    letter = z_shape.map(corner => place + corner * (0.05 + age * 0.07))
    line(pen, letter, "rgb(244 241 228 / {(age * pi).sin()})", 0.03 + age * 0.02)
  }
}

// He lies down backward, so the pillow is on the side that he comes from.
// If he hasn't been seen to arrive, he's expected from the middle of the site.
fn start_bed(pen: Pen, site: Site, arrival: Facing?) {
  place = site.place_of(site.bed)
  facing = arrival else if place.x > site_width / 2.0 { :right } else { :left }
  pen.save()
  pen.translate(place.x, place.y)
  pen.scale(F64(facing.sign), 1.0)
}

pub fn draw_bed(pen: Pen, site: Site, arrival: Facing? = none) {
  start_bed(pen, site, arrival)
  glow(pen, xy(0.0, 0.7), 2.0, "255 209 102", 0.2)
  box(pen, xy(-1.05, 0.18), xy(2.1, 0.12), "#8a5a3c")
  box(pen, xy(-1.0, 0.3), xy(2.0, 0.2), chalk, rounding: 0.06)
  box(pen, xy(-0.98, 0.48), xy(0.55, 0.17), "#ffffff", rounding: 0.08)
  box(pen, xy(-0.35, 0.27), xy(1.37, 0.28), "#4aa897", rounding: 0.07)
  box(pen, xy(-1.13, 0.0), xy(0.12, 1.0), "#b0784c", rounding: 0.05)
  box(pen, xy(1.01, 0.0), xy(0.12, 0.7), "#b0784c", rounding: 0.05)
  pen.restore()
}

pub fn draw_blanket(pen: Pen, site: Site, arrival: Facing?) {
  start_bed(pen, site, arrival)
  box(pen, xy(-0.2, 0.27), xy(1.22, 0.68), "#4aa897", rounding: 0.2)
  box(pen, xy(-0.24, 0.27), xy(0.2, 0.7), chalk, rounding: 0.08)
  pen.restore()
}
