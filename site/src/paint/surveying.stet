// The marks that help while a site is being laid out.
import browser
import ./brush { Pen, chalk, dashed_line, disc, ink, label, lamplight, line, stroke, tag }
import ../rules/blueprint { Blueprint }
import ../rules/building { site_width }
import ../rules/grips { handle_place }
import ../rules/vector { Rectangle, Vector, xy }

const grid_color = "rgb(176 180 216 / 0.14)"

// There's a line for each meter, over the heights at which pieces can go.
pub fn draw_grid(pen: Pen) {
  for meters in 2..=8 {
    y = F64(meters)
    line(pen, [xy(0.0, y), xy(site_width, y)], grid_color, 0.02)
  }

  for meters in 1..20 {
    x = F64(meters)
    line(pen, [xy(x, 2.0), xy(x, 8.0)], grid_color, 0.02)
  }
}

pub fn draw_ruler(pen: Pen) {
  for meters in 1..20 {
    label(pen, "{meters}", xy(F64(meters), 0.25), 0.24, "#b0b4d8")
  }
}

pub fn draw_handles(pen: Pen, blueprint: Blueprint) {
  for piece in blueprint.pieces {
    for (edge, _) in piece.edges() {
      disc(pen, handle_place(piece, edge), 0.11, lamplight)
      stroke(pen, ink, 0.03)
    }
  }
}

// `is_refused` means that the piece can't go where this shows it.
pub data Outline { bounds: Rectangle, caption: Text = "", is_refused: Bool = false }

pub fn draw_outline(pen: Pen, outline: Outline) {
  color = if outline.is_refused { "#ff8c9c" } else { chalk }
  corners = outline.bounds.grown(xy(0.1, 0.1)).corners()
  dashed_line(pen, corners + [corners[0]], color, 0.04)
  if outline.caption.is_empty() { return }
  x = outline.bounds.center().x.clamp(2.2, site_width - 2.2)
  tag(pen, outline.caption, xy(x, min(outline.bounds.top + 0.5, 10.5)), 0.28, color)
}
