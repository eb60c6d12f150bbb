// Everything that the player has hung, in a given pose.
import browser
import ./brush { Pen, disc, ink, line, stroke }
import ./parts { bucket_color, draw_bucket, draw_girder, draw_rope, rope_color }
import ./scenery { draw_pin }
import ../rules/layout { bucket_tops }
import ../rules/plan { Plan }
import ../rules/rig { Point, Rig }
import ../rules/vector { Segment, xy }

pub fn draw_rigging(pen: Pen, built: Plan, rig: Rig, pose: [F64]) {
  draw_ropes(pen, rig, pose)
  for body, girder in rig.girders { draw_girder(pen, girder.number, rig.axis(pose, body)) }
  draw_pins(pen, built, rig, pose)
  for rope in rig.ropes {
    for end in rope.ends {
      disc(pen, rig.place(pose, end.point), 0.1, rope_color)
      stroke(pen, ink, 0.03)
    }
  }

  draw_buckets(pen, built, rig, pose)
}

// Every line goes behind every bucket, and a lower bucket's bricks go behind a higher one's number.
pub fn draw_buckets(pen: Pen, built: Plan, rig: Rig, pose: [F64]) {
  tops = bucket_tops(built, rig, pose)
  for index, top in tops {
    line(pen, [rig.place(pose, rig.buckets[index]), top], bucket_color, 0.03)
  }

  for index in List.filled_by(tops.size, i => i).sorted_by(i => tops[i].y) {
    draw_bucket(pen, tops[index], built.buckets[index].bricks)
  }
}

// Each rope's pulleys are drawn a little lower than the last's, so that the eye can follow it.
fn draw_ropes(pen: Pen, rig: Rig, pose: [F64]) {
  for index, rope in rig.ropes {
    (from, to) = (rope.ends[0], rope.ends[1])
    lower = xy(0.0, 0.1 + 0.3 * F64(index))
    ends = Segment { from: rig.place(pose, from.point), to: rig.place(pose, to.point) }
    pulleys = Segment { from: from.pulley - lower, to: to.pulley - lower }
    draw_rope(pen, ends, pulleys, rig.slack(pose, rope))
  }
}

fn draw_pins(pen: Pen, built: Plan, rig: Rig, pose: [F64]) {
  for index, hanger in built.site.hangers {
    body = rig.girders.find_where(girder => built.mounts[girder.number]?.hanger == index)
    draw_pin(
      pen,
      hanger,
      body.map(it => rig.place(pose, Point { body: it, offset: 0.0 })) else hanger.at,
    )
  }
}
