// Puts the whole picture together.
import browser
import ./backdrop { draw_backdrop }
import ./brush { Pen, box }
import ./scenery { draw_hanger_numbers, draw_net, draw_pin, draw_site }
import ./sleeper { draw_bed, draw_sleeper }
import ../rules/building { Site, site_width }
import ../rules/figure { waiting_figure }
import ../rules/vector { Vector, xy }

// The picture shows the whole site, from the crane down to the yard in front of it.
const picture_top = 10.9
const picture_height = 12.5

pub fn pixels_high(pixels_wide: F64) -> F64 { pixels_wide * picture_height / site_width }

pub fn paint(pen: Pen, pixels_wide: F64, site: Site) {
  scale = pixels_wide / site_width
  pen.set_transform(scale, 0.0, 0.0, -scale, 0.0, picture_top * scale)
  pen.line_cap = :round
  pen.line_join = :round

  draw_backdrop(pen)
  draw_site(pen, site)
  draw_bed(pen, site)
  for hanger in site.hangers { draw_pin(pen, hanger, hanger.at) }
  draw_hanger_numbers(pen, site)
  draw_sleeper(pen, waiting_figure(site))
  draw_net(pen, Vector {})
  box(pen, xy(0.0, -2.0), xy(site_width, 2.0), "#191a38")
}
