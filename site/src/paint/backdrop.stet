// The sky, the sleeping city and the crane, which are the same on every night.
import browser
import ./brush { Pen, box, disc, glow, line, scatter }
import ../rules/building { jib_height, site_width }
import ../rules/vector { Vector, xy }

const crane_yellow = "#c99a35"

pub fn draw_backdrop(pen: Pen) {
  draw_sky(pen)
  draw_skyline(pen, seed: 100, tallest: 4.6, color: "#2b2f63")
  draw_skyline(pen, seed: 500, tallest: 2.8, color: "#20234e")
  draw_crane(pen)
}

fn draw_sky(pen: Pen) {
  sky = pen.create_linear_gradient(0, 11, 0, 0)
  sky.add_color_stop(0, "#0f1233")
  sky.add_color_stop(0.55, "#252a62")
  sky.add_color_stop(1, "#54458a")
  pen.fill_style = sky

  // The replay's camera can look past the site's edges.
  pen.fill_rect(-site_width, 0, 3.0 * site_width, 30)

  for star in 0..70 {
    place = xy(scatter(star) * site_width, 4.5 + scatter(star + 200) * 6.5)
    disc(pen, place, 0.012 + 0.022 * scatter(star + 400), "rgb(255 250 230 / 0.65)")
  }

  moon = xy(18.0, 8.7)
  glow(pen, moon, 3.4, "200 205 255", 0.25)
  disc(pen, moon, 0.75, "#f3efd6")
  for (offset, radius) in [(xy(-0.25, 0.2), 0.15), (xy(0.25, -0.2), 0.2), (xy(-0.2, -0.38), 0.08)] {
    disc(pen, moon + offset, radius, "#e0dbbd")
  }
}

fn draw_skyline(pen: Pen, seed: Int = 0, tallest: F64 = 0.0, color: Str = "") {
  var left = -0.3, building = seed
  while left < site_width {
    size = xy(1.0 + scatter(building) * 1.1, tallest * (0.45 + 0.55 * scatter(building + 50)))
    box(pen, xy(left, 0.0), size, color)
    draw_windows(pen, left, size, building)
    left += size.x + 0.08
    building += 1
  }
}

fn draw_windows(pen: Pen, left: F64, size: Vector, seed: Int) {
  for window in 0..3 {
    across = (scatter(seed * 7 + window) * (size.x - 0.3) / 0.25).floor() * 0.25
    down = (scatter(seed * 11 + window) * 4.0).floor() * 0.35
    box(
      pen,
      xy(left + 0.15 + across, size.y - 0.4 - down),
      xy(0.11, 0.16),
      "rgb(255 209 102 / 0.3)",
    )
  }
}

fn draw_crane(pen: Pen) {
  (bottom, top) = (jib_height + 0.25, jib_height + 0.7)
  zigzag = List.filled_by(41, i => xy(F64(i) * 0.5, if i % 2 == 0 { bottom } else { top }))
  line(pen, zigzag, "#8f6f2e", 0.045)
  for y in [bottom, top] {
    line(pen, [xy(0.0, y), xy(site_width, y)], crane_yellow, 0.08)
  }
}
