// A girder, a bucket, a brick and a rope, each of which can be drawn anywhere.
import browser
import math { pi }
import ./brush { Pen, box, chalk, disc, ink, label, line, polygon, ring, stroke }
import ../rules/building { girder_radius, hole_spacing, jib_height }
import ../rules/layout { bucket_drop }
import ../rules/vector { Segment, Vector, heading, xy }
import ../words { girder_letter }

pub const rope_color = "#ecd9a8"
pub const bucket_color = "#c3c9e6"

pub table girder_color(number: Size) -> Literal {
  0    => "#ff8a4c"
  1    => "#62c0ff"
  2    => "#d59bff"
  else => "#a8e05f"
}

pub fn draw_girder(pen: Pen, number: Size, axis: Segment) {
  line(pen, [axis.from, axis.to], ink, girder_radius * 2.0 + 0.05)
  stroke(pen, girder_color(number), girder_radius * 2.0)
  spaces = (axis.from.distance(axis.to) / hole_spacing).round().to_int_clamped(1, 24)
  for notch in 0..=spaces {
    disc(pen, axis.from.toward(axis.to, F64(notch) / F64(spaces)), 0.05, ink)
  }

  badge = axis.from.toward(axis.to, 1.5 / F64(spaces))
  disc(pen, badge, 0.17, girder_color(number))
  label(pen, girder_letter(number), badge, 0.26, ink)
}

pub fn draw_brick(pen: Pen, center: Vector, width: F64) {
  size = xy(width, width * 0.45)
  box(pen, center - size / 2.0, size, "#cf5f45", rounding: 0.015)
  stroke(pen, "#6b2f33", 0.02)
}

// `top` is where it hangs from. A few bricks show above the rim, and a number counts them all.
pub fn draw_bucket(pen: Pen, top: Vector, bricks: Size?) {
  middle = top + bucket_drop
  line(pen, [middle + xy(-0.34, 0.24), top, middle + xy(0.34, 0.24)], bucket_color, 0.03)
  for brick in 0..min(bricks else 0, 6) {
    (row, place) = if brick < 3 {
      (0, F64(brick) - 1.0)
    } else if brick < 5 {
      (1, F64(brick) - 3.5)
    } else {
      (2, 0.0)
    }

    draw_brick(pen, middle + xy(place * 0.2, 0.31 + F64(row) * 0.085), 0.2)
  }

  sides = [xy(-0.35, 0.26), xy(0.35, 0.26), xy(0.26, -0.27), xy(-0.26, -0.27)]
  polygon(pen, sides.map(corner => middle + corner), bucket_color)
  line(pen, [middle + sides[0], middle + sides[1]], chalk, 0.06)
  if bricks is some(count) { label(pen, "{count}", middle - xy(0.0, 0.02), 0.36, ink) }
}

pub fn draw_coil(pen: Pen, center: Vector) {
  for turn in 0..4 {
    ring(pen, center, 0.16 + 0.075 * F64(turn), rope_color, 0.05)
  }

  line(pen, [center + xy(0.0, -0.385), center + xy(0.62, -0.385)], rope_color, 0.05)
}

const pulley_radius = 0.17

// A rope goes up from `from` to the first pulley, across to the second, and down to `to`. Any slack
// hangs between the pulleys.
pub fn draw_rope(pen: Pen, ends: Segment, pulleys: Segment, slack: F64) {
  span = pulleys.to.x - pulleys.from.x
  inward = xy(min(pulley_radius, span.abs() / 2.0).copysign(span), 0.0)
  wheels = [pulleys.from + inward, pulleys.to - inward]
  over = xy(0.0, pulley_radius)
  sag = (3.0 * span.abs() * max(slack, 0.0) / 8.0).sqrt()
  middle = wheels[0].toward(wheels[1], 0.5) + over - xy(0.0, 2.0 * sag)

  line(pen, [ends.from, pulleys.from], rope_color, 0.04)
  line(pen, [ends.to, pulleys.to], rope_color, 0.04)
  pen.begin_path()
  pen.move_to(wheels[0].x, wheels[0].y + over.y)
  pen.quadratic_curve_to(middle.x, middle.y, wheels[1].x, wheels[1].y + over.y)
  stroke(pen, rope_color, 0.04)

  // The wheels turn by as much rope as has run over them.
  for wheel in wheels {
    draw_pulley(pen, wheel, span.sign() * -ends.from.y / pulley_radius)
  }
}

fn draw_pulley(pen: Pen, center: Vector, angle: F64) {
  line(pen, [center, xy(center.x, jib_height + 0.25)], "#c99a35", 0.07)
  disc(pen, center, pulley_radius, "#3a3f73")
  stroke(pen, rope_color, 0.04)
  for spoke in [heading(angle), heading(angle + pi / 2.0)] {
    line(pen, [center - spoke * 0.13, center + spoke * 0.13], "#c3c9e6", 0.03)
  }
}
