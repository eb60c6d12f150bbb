// The canvas, and the pointer on it.
import browser
import extra/gestures
import ./carrying
import ./dragging
import ./handling
import ./paint/scene { paint_draft, paint_night, paint_replay, paint_survey }
import ./projector
import ./rules/framing { frame_replay }
import ./rules/night { settle }
import ./rules/vector { Vector, xy }
import ./viewfinder
import ./workshop

var canvas: HTMLCanvasElement? = none
var pixels = Vector {}

live surveyed_plan = dragging.preview?.project.plan
live surveyed_rest = @surveyed_plan.map(built => settle(built).0)

live framing = projector.night.map(night => frame_replay(workshop.plan, night))

fn follow_size(element: HTMLCanvasElement) {
  @canvas = element
  ResizeObserver(_ => {
    viewfinder.resize(xy(F64(element.client_width), F64(element.client_height)))
    @pixels = viewfinder.frame * window.device_pixel_ratio
  }).observe(element)
}

task repaint {
  restart on @pixels,
    viewfinder.current,
    carrying.draft,
    dragging.preview,
    projector.is_planning,
    projector.is_replay,
    projector.time

  element = @canvas else return
  pen = element.get_context("2d") else return
  width = @pixels.x.round().to_int_clamped(1, 8000)
  height = @pixels.y.round().to_int_clamped(1, 8000)
  if element.width != width or element.height != height {
    element.width = width
    element.height = height
  }

  viewport = viewfinder.viewport(xy(F64(width), F64(height)))
  if projector.is_planning and (dragging.preview, @surveyed_rest) is (some(it), some(resting)) {
    return paint_survey(pen, viewport, it.project, resting, it.outline)
  }

  (some(night), some(layout)) =
    (projector.night, @framing) else return paint_draft(pen, viewport, carrying.draft)

  if projector.is_replay {
    paint_replay(pen, viewport, workshop.plan, night, layout, projector.time)
  } else {
    paint_night(pen, viewport, workshop.plan, night, layout, projector.time)
  }
}

fn point_of(event: PointerEvent) -> Vector {
  viewfinder.viewport(xy(event.width, event.height)).point_at(xy(event.x, event.y))
}

// A press either works on the plan or the site at once, or else it moves the view if it goes
// anywhere, and counts as a click if it doesn't.
var pointers = gestures.Pointers.new()
var is_working = false

fn press(event: PointerEvent) {
  if event.button != 0 { return handling.let_go() }
  @pointers.press(event)
  if @pointers.count() > 1 {
    // A second finger makes it a pinch, so the first wasn't meant to take anything.
    if @is_working { handling.let_go() }
    @is_working = false
    return
  }

  @is_working = projector.is_planning and handling.press_at(point_of(event), event.touch)
}

fn move(event: PointerEvent) {
  if @pointers.move(event) is some(motion) {
    if @is_working { handling.drag_to(point_of(event)) } else { viewfinder.follow(motion) }
  }

  handling.point_at(point_of(event))
}

fn lift(event: PointerEvent) {
  is_click = @pointers.lift(event)
  was_working = replace(edit @is_working, false)
  if not projector.is_planning { return handling.let_go() }
  if was_working or is_click { handling.release_at(point_of(event), was_working) }
}

fn cancel(event: PointerEvent) {
  @pointers.cancel(event)
  @is_working = false
  handling.let_go()
}

// Until the site is enlarged, the wheel and the arrow keys go on scrolling the page.
fn steer(motion: gestures.Motion?) -> Bool {
  wanted = motion else return false
  if wanted.scale == 1.0 and not viewfinder.is_enlarged { return false }
  viewfinder.follow(wanted)
  true
}

pub view Stage() {
  <canvas
    role="img"
    aria-label="The building site"
    tabindex="0"
    style.aspect-ratio="{1.6 / viewfinder.current.scale}"
    class.enlarged={viewfinder.is_enlarged}
    class.planning={projector.is_planning}
    class.holding={carrying.held is not none}
    class.over-part={handling.pointed_at is :piece(_) | :part}
    class.over-button={handling.pointed_at == :button}
    on.mount={follow_size(element)}
    on.pointerdown={press(event)}
    on.pointermove={move(event)}
    on.pointerup={lift(event)}
    on.pointerleave={handling.point_at(none)}
    on.pointercancel={cancel(event)}
    on.wheel={if steer(gestures.wheel(event)) { event.prevent_default() }}
    on.keydown={
      if steer(gestures.key(event, viewfinder.frame.x, viewfinder.frame.y)) {
        event.prevent_default()
      }
    }
  ></canvas>
}
