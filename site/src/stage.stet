// The canvas, and the pointer on it.
import browser
import ./paint/scene { Draft, paint_draft, paint_night, paint_replay, pixels_high, point_at }
import ./projector
import ./rules/framing { frame_replay }
import ./rules/vector { Vector, xy }
import ./workshop

var canvas: HTMLCanvasElement? = none
var pixels_wide = 0.0

live draft = Draft {
  plan: workshop.plan,
  shown: workshop.shown,
  resting: workshop.resting,
  held: workshop.held,
  carried_at: if workshop.held is none { none } else { workshop.carried_at },
}

live framing = projector.night.map(night => frame_replay(workshop.plan, night))

fn follow_size(element: HTMLCanvasElement) {
  @canvas = element
  ResizeObserver(_ => {
    @pixels_wide = (F64(element.client_width) * window.device_pixel_ratio).round()
  }).observe(element)
}

task repaint {
  restart on @pixels_wide, @draft, projector.is_planning, projector.is_replay, projector.time

  element = @canvas else return
  pen = element.get_context("2d") else return
  width = @pixels_wide.to_int_clamped(1, 8000)
  if element.width != width {
    element.width = width
    element.height = pixels_high(@pixels_wide).to_int_clamped(1, 8000)
  }

  (some(night), some(layout)) =
    (projector.night, @framing) else return paint_draft(pen, @pixels_wide, @draft)

  if projector.is_replay {
    paint_replay(pen, @pixels_wide, workshop.plan, night, layout, projector.time)
  } else {
    paint_night(pen, @pixels_wide, workshop.plan, night, layout, projector.time)
  }
}

fn point_of(event: PointerEvent) -> Vector { point_at(xy(event.x, event.y), event.width) }

fn press(event: PointerEvent) {
  if not projector.is_planning { return }
  if event.button == 0 { workshop.press_at(point_of(event)) } else { workshop.let_go() }
}

pub view Stage() {
  <canvas
    role="img"
    aria-label="The building site"
    class.planning={projector.is_planning}
    class.holding={workshop.held is not none}
    class.over-part={workshop.hovered is some(:part(_))}
    class.over-button={workshop.hovered is some(:button(_))}
    on.mount={follow_size(element)}
    on.pointerdown={press(event)}
    on.pointermove={workshop.move_pointer(point_of(event))}
    on.pointerup={workshop.release_at(point_of(event))}
    on.pointerleave={workshop.move_pointer(none)}
    on.pointercancel={workshop.let_go()}
  ></canvas>
}
