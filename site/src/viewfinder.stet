// How far the site is enlarged, and which part of it is in view.
import extra/gestures { Motion }
import extra/zoomable/buttons { Buttons }
import extra/zoomable/zoom { Extent, Zoom, drawn_at }
import ./paint/scene { Viewport, pixels_high }
import ./rules/vector { Vector, xy }
import ./workshop

// This makes the site larger on a small phone than it is on a laptop.
const most = 4.0

pub var current = Zoom()
pub live is_enlarged = @current.scale > 1.0

// The canvas's size on the page.
pub var frame = Vector { x: 1.0, y: 1.0 }

task start_each_site_whole {
  restart on workshop.id

  @current = Zoom()
}

// The view that the plan had, for as long as a night is being shown.
var planning_view: Zoom? = none

pub fn leave_plan() {
  @planning_view = replace(edit @current, Zoom())

  // On a phone, the page may have been scrolled down to the parts.
  Window.scroll_into_view("site")
}

// On a screen like this, style.css fits a night to the window, so the page loses its scroll.
const sideways_phone = "(orientation: landscape) and (height < 32rem) and (width < 72rem)"

pub fn return_to_plan() {
  @current = @planning_view.take() else return
  if Window.matches_media(sideways_phone) { Window.scroll_into_view("bar") }
}

pub fn resize(size: Vector) { @frame = size }

fn extents(size: Vector) -> (Extent, Extent) {
  (Extent(size.x, size.x), Extent(size.y, pixels_high(size.x)))
}

// Where the picture lies on a canvas of this size, in whichever pixels that's given in.
pub fn viewport(size: Vector) -> Viewport {
  (across, down) = extents(size)
  Viewport {
    corner: xy(
      drawn_at(0.0, @current.x, @current.scale, across),
      drawn_at(0.0, @current.y, @current.scale, down),
    ),
    pixels_wide: across.picture * @current.scale,
  }
}

pub fn follow(motion: Motion) {
  (across, down) = extents(@frame)
  @current.follow(motion, across, down, most)
}

pub view ZoomButtons() {
  <div class="zoom">
    <Buttons
      can_zoom_in={@current.scale < most}
      can_zoom_out={@is_enlarged}
      on.zoom={follow(Motion { x: @frame.x / 2.0, y: @frame.y / 2.0, scale: value })}
    />
  </div>
}
