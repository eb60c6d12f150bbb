// The marks that help while a plan is being made.
import browser
import ./brush { Pen, chalk, dashed_line, disc, ink, lamplight, line, ring, stroke }
import ./parts {
  bucket_color, draw_brick, draw_bucket, draw_coil, draw_girder, girder_color, rope_color,
}
import ../rules/building { jib_height }
import ../rules/hand { Held }
import ../rules/layout {
  bucket_drop, bucket_middle, button_offset, button_radius, girder_axis, hole_place,
}
import ../rules/machine { Machine }
import ../rules/plan { Plan }
import ../rules/vector { Segment, Vector, xy }

// Each girder has a dashed ghost where it will come to rest before he sets out.
pub fn draw_ghosts(pen: Pen, resting: Machine) {
  for body, girder in resting.rig.girders {
    if resting.pose[body].abs() < 0.02 { continue }
    axis = resting.rig.axis(resting.pose, body)
    pen.global_alpha = 0.2
    line(pen, [axis.from, axis.to], girder_color(girder.number), 0.2)
    pen.global_alpha = 0.8
    dashed_line(pen, [axis.from, axis.to], girder_color(girder.number), 0.04)
    pen.global_alpha = 1.0
  }
}

// An arm joins each button to its own bucket.
pub fn draw_brick_buttons(pen: Pen, built: Plan) {
  for bucket in built.buckets {
    middle = bucket_middle(built, bucket.hook)
    for side in [-button_offset, button_offset] {
      line(pen, [middle + side * 0.52, middle + side], bucket_color, 0.18)
    }

    draw_minus(pen, middle - button_offset, bucket.bricks > 0)
    plus = middle + button_offset
    draw_minus(pen, plus, built.pile > 0)
    line(pen, [plus - xy(0.0, 0.11), plus + xy(0.0, 0.11)], ink, 0.055)
  }
}

fn draw_minus(pen: Pen, center: Vector, is_enabled: Bool) {
  disc(pen, center, button_radius, if is_enabled { lamplight } else { "#565b91" })
  stroke(pen, ink, 0.03)
  line(pen, [center - xy(0.11, 0.0), center + xy(0.11, 0.0)], ink, 0.055)
}

// Where there's only one girder to hang, an arrow leads from it to its hanger.
pub fn draw_first_move(pen: Pen, built: Plan) {
  [hanger] = built.site.hangers else return
  if built.mounts.is_empty() { return }
  axis = girder_axis(built, 0)
  (from, to) = (axis.from.toward(axis.to, 0.6) + xy(0.0, 0.3), hanger.at + xy(0.55, -0.35))
  bend = xy(to.x + 3.0, from.y + 2.0)
  curve = List.filled_by(25, i => {
    part = F64(i) / 24.0
    from.toward(bend, part).toward(bend.toward(to, part), part)
  })

  dashed_line(pen, curve, lamplight, 0.06)
  back = (bend - to).unit() * 0.3
  aside = xy(-back.y, back.x) * 0.6
  line(pen, [to + back + aside, to, to + back - aside], lamplight, 0.07)
  ring(pen, hanger.at, 0.36, lamplight, 0.05)
}

// Rings the places where this part could go.
pub fn draw_openings(pen: Pen, built: Plan, held: Held) {
  match held {
    :girder(_, _) => for hanger in built.site.hangers {
      ring(pen, hanger.at, 0.36, lamplight, 0.05)
    }
    :brick => for it in built.buckets {
      ring(pen, bucket_middle(built, it.hook), 0.55, lamplight, 0.05)
    }
    else => for hole in built.holes() {
      if held is :rope_end(from, _) and from.girder == hole.girder { continue }
      ring(pen, hole_place(built, hole), 0.13, chalk, 0.03)
    }
  }
}

// Draws a part that's in the hand, and hasn't found a place.
pub fn draw_carried(pen: Pen, built: Plan, held: Held, pointer: Vector) {
  pen.global_alpha = 0.85
  match held {
    :girder(number, grip) => {
      from = pointer - grip
      draw_girder(pen, number, Segment {
        from,
        to: from + xy(F64(built.site.supplies.girders[number]), 0.0),
      })
    }
    :bucket(_) => draw_bucket(pen, pointer - bucket_drop, none)
    :brick => draw_brick(pen, pointer, 0.4)
    :coil => draw_coil(pen, pointer)
    :rope_end(from, _) => {
      knot = hole_place(built, from)
      line(
        pen,
        [knot, xy(knot.x, jib_height), xy(pointer.x, jib_height), pointer],
        rope_color,
        0.04,
      )
    }
    :counterweight_knot(_) => line(pen, [xy(pointer.x, jib_height), pointer], rope_color, 0.04)
  }

  pen.global_alpha = 1.0
}
