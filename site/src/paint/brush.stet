// Simple shapes, in the site's own coordinates: meters, with y pointing up.
import browser
import math { tau }
import ../rules/vector { Rectangle, Vector, xy }

pub type Pen = CanvasRenderingContext2D

pub const ink = "#141634"
pub const chalk = "#f4f1e4"
pub const lamplight = "#ffd166"

pub fn trace_through(pen: Pen, points: [Vector]) {
  pen.begin_path()
  for point in points { pen.line_to(point.x, point.y) }
}

pub fn stroke(pen: Pen, color: Str, width: F64) {
  pen.stroke_style = color
  pen.line_width = width
  pen.stroke()
}

pub fn fill(pen: Pen, color: Str) {
  pen.fill_style = color
  pen.fill()
}

pub fn line(pen: Pen, points: [Vector], color: Str, width: F64) {
  trace_through(pen, points)
  stroke(pen, color, width)
}

pub fn dashed_line(pen: Pen, points: [Vector], color: Str, width: F64) {
  pen.set_line_dash([0.1, 0.14])
  line(pen, points, color, width)
  pen.set_line_dash([])
}

pub fn polygon(pen: Pen, points: [Vector], color: Str) {
  trace_through(pen, points)
  fill(pen, color)
}

fn trace_circle(pen: Pen, center: Vector, radius: F64) {
  pen.begin_path()
  pen.arc(center.x, center.y, radius, 0, tau)
}

pub fn disc(pen: Pen, center: Vector, radius: F64, color: Str) {
  trace_circle(pen, center, radius)
  fill(pen, color)
}

pub fn ring(pen: Pen, center: Vector, radius: F64, color: Str, width: F64) {
  trace_circle(pen, center, radius)
  stroke(pen, color, width)
}

// `color` is the red, green and blue of a light, which fades to nothing at `radius`.
pub fn glow(pen: Pen, center: Vector, radius: F64, color: Str, strength: F64) {
  light = pen.create_radial_gradient(center.x, center.y, 0, center.x, center.y, radius)
  light.add_color_stop(0, "rgb({color} / {strength})")
  light.add_color_stop(1, "rgb({color} / 0)")
  pen.fill_style = light
  trace_circle(pen, center, radius)
  pen.fill()
}

// `corner` is the bottom left one.
pub fn box(pen: Pen, corner: Vector, size: Vector, color: Str, rounding: F64 = 0.0) {
  pen.begin_path()
  pen.round_rect(corner.x, corner.y, size.x, size.y, rounding)
  fill(pen, color)
}

pub fn block(pen: Pen, bounds: Rectangle, color: Str) {
  size = xy(bounds.right - bounds.left, bounds.top - bounds.bottom)
  box(pen, xy(bounds.left, bounds.bottom), size, color)
}

// Text is set in centimeters, since browsers won't set a font that's less than a pixel high.
fn start_text(pen: Pen, center: Vector, height: F64) {
  pen.save()
  pen.translate(center.x, center.y)
  pen.scale(0.01, -0.01)
  pen.font = "700 {height * 100.0}px ui-rounded, system-ui, sans-serif"
  pen.text_align = :center
  pen.text_baseline = :middle
}

// Text that's wider than `widest` is squeezed to fit.
pub fn label(pen: Pen, text: Str, center: Vector, height: F64, color: Str, widest: F64 = 20.0) {
  start_text(pen, center, height)
  pen.fill_style = color
  pen.fill_text(text, 0, height * 6.0, max_width: widest * 100.0)
  pen.restore()
}

// A label on a colored tag, which can be read against anything.
pub fn tag(pen: Pen, text: Str, center: Vector, height: F64, color: Str, widest: F64 = 20.0) {
  start_text(pen, center, height)
  size = xy(min(pen.measure_text(text).width / 100.0 + height, widest), height * 1.5)
  pen.restore()
  box(pen, center - size / 2.0, size, color, rounding: height * 0.4)
  label(pen, text, center, height, ink, widest: widest - height)
}

// A tag that keeps within these bounds, whatever the font.
pub fn tag_within(pen: Pen, text: Str, bounds: Rectangle, color: Str) {
  tag(pen, text, bounds.center(), bounds.size().y / 1.5, color, widest: bounds.size().x)
}

// A number from 0 to 1 that looks random, and is the same in every frame.
pub fn scatter(seed: Int) -> F64 { ((F64(seed) * 12.9898).sin() * 43758.5453).floor_mod(1.0) }
