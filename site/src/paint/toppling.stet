// What shows that he went by in front of a floor or a girder, and not through it.
import browser
import ./brush { Pen, box, chalk, fill, ink, label, stroke, trace_through }
import ../rules/vector { Rectangle, Vector, xy }

// An arrow that follows his foot. It widens as it comes toward the eye, and its dark edge cuts
// across whatever is behind it.
pub fn draw_fall_arrow(pen: Pen, path: [Vector]) {
  // There's no room for its head until he has fallen a little way.
  if path.size < 8 { return }
  (shaft, tip) = (path[..path.size - 4], path[path.size - 1])
  side = shaft.map(it => xy(0.035 * (path[0].y - it.y) + 0.01, 0.0))
  (neck, barb) = (shaft[shaft.size - 1], side[shaft.size - 1] * 2.4)
  outline = List.filled_by(shaft.size, i => shaft[i] - side[i])
    + [neck - barb, tip, neck + barb]
    + List.filled_by(shaft.size, i => shaft[i] + side[i]).reversed()
  trace_through(pen, outline)
  stroke(pen, ink, 0.14)
  fill(pen, chalk)
}

pub fn draw_drop_note(pen: Pen, bounds: Rectangle) {
  box(pen, xy(bounds.left, bounds.bottom), bounds.size(), chalk, rounding: 0.1)
  for (text, rise) in [("too far to step down,", 0.16), ("so he topples off the front", -0.16)] {
    label(pen, text, bounds.center() + xy(0.0, rise), 0.24, ink, widest: bounds.size().x - 0.2)
  }
}
