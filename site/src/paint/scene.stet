// Puts the whole picture together.
import browser
import ./backdrop { draw_backdrop }
import ./brush { Pen }
import ./drafting { draw_brick_buttons, draw_carried, draw_first_move, draw_ghosts, draw_openings }
import ./measures { draw_gap_labels, draw_gap_line, draw_gauges, draw_stride }
import ./rigging { draw_buckets, draw_rigging }
import ./scenery { draw_hanger_names, draw_net, draw_site }
import ./sleeper { draw_bed, draw_blanket, draw_faint_sleeper, draw_sleeper }
import ./surveying { Outline, draw_grid, draw_handles, draw_outline, draw_ruler }
import ./toppling { draw_drop_note, draw_fall_arrow }
import ./yard { draw_yard }
import ../rules/building { site_width }
import ../rules/figure { waiting_figure }
import ../rules/film { Shot, frame_at, shot_at }
import ../rules/framing { Framing, whole_picture }
import ../rules/hand { Held }
import ../rules/machine { Machine }
import ../rules/night { Night }
import ../rules/plan { Plan }
import ../rules/project { Project }
import ../rules/replay { last_picture }
import ../rules/vector { Rectangle, Vector, xy }

pub fn pixels_high(pixels_wide: F64) -> F64 { pixels_wide * whole_picture.size().y / site_width }

// Where the whole picture lies on the canvas, in pixels. Once it's enlarged, its top left `corner`
// may be off the canvas.
pub data Viewport { corner: Vector, pixels_wide: F64 }

// The point of the site that's at this pixel.
pub fn Viewport.point_at(self, pixel: Vector) -> Vector {
  inside = pixel - @corner
  xy(0.0, whole_picture.top) + xy(inside.x, -inside.y) * (site_width / @pixels_wide)
}

// `shown` is the plan as it would be if the part in the hand were let go. `carried_at` is where
// that part is, if it hasn't found a place.
pub data Draft { plan: Plan, shown: Plan, resting: Machine, held: Held?, carried_at: Vector? }

fn start_picture(pen: Pen, viewport: Viewport, camera: Rectangle = whole_picture) {
  scale = viewport.pixels_wide / camera.size().x
  origin = viewport.corner + xy(-camera.left, camera.top) * scale
  pen.set_transform(scale, 0.0, 0.0, -scale, origin.x, origin.y)
  pen.line_cap = :round
  pen.line_join = :round
}

pub fn paint_draft(pen: Pen, viewport: Viewport, draft: Draft) {
  start_picture(pen, viewport)
  draw_backdrop(pen)
  draw_plan(pen, draft.shown, draft.resting)

  if draft.held is none and draft.plan.holes().is_empty() { draw_first_move(pen, draft.plan) }
  held = draft.held else return draw_brick_buttons(pen, draft.shown)
  draw_openings(pen, draft.shown, held)
  if draft.carried_at is some(pointer) { draw_carried(pen, draft.plan, held, pointer) }
}

// A site that's being laid out, with its plan.
pub fn paint_survey(
  pen: Pen,
  viewport: Viewport,
  project: Project,
  resting: Machine,
  outline: Outline,
) {
  start_picture(pen, viewport)
  draw_backdrop(pen)
  draw_grid(pen)
  draw_plan(pen, project.plan, resting)
  draw_ruler(pen)
  draw_outline(pen, outline)
  draw_handles(pen, project.blueprint)
}

fn draw_plan(pen: Pen, shown: Plan, resting: Machine) {
  (site, rig) = (shown.site, resting.rig)
  draw_site(pen, site)
  draw_bed(pen, site)
  draw_hanger_names(pen, site)
  draw_sleeper(pen, waiting_figure(site))
  draw_net(pen, Vector {})
  draw_ghosts(pen, resting)
  draw_yard(pen, shown)
  draw_rigging(pen, shown, rig, rig.level_pose())
}

pub fn paint_night(
  pen: Pen,
  viewport: Viewport,
  built: Plan,
  night: Night,
  framing: Framing,
  time: F64,
) {
  shot = shot_at(night, time)
  start_picture(pen, viewport)
  draw_setting(pen, built, night, shot)
  fallen = (time - F64(night.last_tick())).floor().to_int_clamped()
  if fallen > 0 and framing.drop is some(note) {
    draw_fall_arrow(pen, framing.arrow[..min(fallen, framing.arrow.size)])
    draw_drop_note(pen, note.bounds)
  }

  draw_him(pen, built, night, shot)
}

pub fn paint_replay(
  pen: Pen,
  viewport: Viewport,
  built: Plan,
  night: Night,
  framing: Framing,
  time: F64,
) {
  shot = shot_at(night, time)
  start_picture(pen, viewport, camera: framing.camera(built, night, time))
  draw_setting(pen, built, night, shot)
  if time >= F64(night.last_tick()) and last_picture(night) is some(picture) {
    draw_fall_arrow(pen, framing.arrow)
    if picture.faint is some(figure) { draw_faint_sleeper(pen, figure) }
    draw_him(pen, built, night, picture.him)
    draw_stride(pen, shot)
    draw_gap_line(pen, picture.misstep)
    draw_readings(pen, built, night, framing, shot, time)
    draw_gap_labels(pen, framing, picture.misstep)
    if framing.drop is some(note) { draw_drop_note(pen, note.bounds) }
  } else {
    draw_him(pen, built, night, shot)
    draw_stride(pen, shot)
    draw_readings(pen, built, night, framing, shot, time)
  }
}

// Whatever has a number on it goes over him and the marks.
fn draw_readings(pen: Pen, built: Plan, night: Night, framing: Framing, shot: Shot, time: F64) {
  draw_buckets(pen, built, night.rig, shot.pose)
  draw_gauges(pen, framing, night.rig, shot.pose, frame_at(night, time))
}

fn draw_setting(pen: Pen, built: Plan, night: Night, shot: Shot) {
  draw_backdrop(pen)
  draw_site(pen, built.site)
  draw_bed(pen, built.site, arrival: night.arrival())
  draw_yard(pen, built)
  draw_rigging(pen, built, night.rig, shot.pose)
}

fn draw_him(pen: Pen, built: Plan, night: Night, shot: Shot) {
  draw_sleeper(pen, shot.figure)
  if shot.is_tucked_in { draw_blanket(pen, built.site, night.arrival()) }
  draw_net(pen, shot.net_dip)
}
