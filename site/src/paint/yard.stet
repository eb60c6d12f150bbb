// The ground in front of the site, and the spare parts that lie on it.
import browser
import ./brush { Pen, box, label }
import ./parts { draw_brick, draw_bucket, draw_coil, draw_girder }
import ../rules/building { site_width }
import ../rules/layout {
  bucket_drop, girder_axis, side_by_side, yard_bricks, yard_buckets, yard_ropes,
}
import ../rules/plan { Plan }
import ../rules/vector { Vector, xy }

const caption_color = "#b0b4d8"

pub fn draw_yard(pen: Pen, built: Plan) {
  box(pen, xy(-site_width, -20.0), xy(3.0 * site_width, 20.0), "#1b1d3f")
  box(pen, xy(-site_width, -0.06), xy(3.0 * site_width, 0.06), "#3a3f73")

  supplies = built.site.supplies
  for number, length in supplies.girders {
    if built.mounts[number] is not none { continue }
    axis = girder_axis(built, number)
    draw_girder(pen, number, axis)
    label(pen, "{length} m", axis.from - xy(0.6, 0.0), 0.26, caption_color)
  }

  for place in side_by_side(yard_buckets, built.spare_buckets()) {
    draw_bucket(pen, place - bucket_drop - xy(0.0, 0.12), none)
  }

  for place in side_by_side(yard_ropes, built.spare_ropes()) { draw_coil(pen, place) }
  draw_pile(pen, built.pile)

  if supplies.buckets > 0 {
    caption(pen, yard_buckets, built.spare_buckets().with_noun("bucket", "buckets"))
  }

  if supplies.ropes > 0 {
    caption(pen, yard_ropes, built.spare_ropes().with_noun("rope", "ropes"))
  }

  if supplies.bricks > 0 {
    caption(pen, yard_bricks, built.pile.with_noun("brick", "bricks"))
  }
}

fn caption(pen: Pen, under: Vector, text: Str) {
  label(pen, text, under - xy(0.0, 0.68), 0.26, caption_color)
}

// The pile shows every brick that's in it, in rows that get shorter toward the top.
fn draw_pile(pen: Pen, bricks: Size) {
  var row = 0, place = 0
  for _ in 0..bricks {
    row_size = 6 - row
    offset = xy((F64(place) - F64(row_size - 1) / 2.0) * 0.42, F64(row) * 0.19 - 0.3)
    draw_brick(pen, yard_bricks + offset, 0.4)
    place += 1
    if place == row_size { (row, place) = (row + 1, 0) }
  }
}
