// The canvas.
import browser
import ./paint/scene { paint, pixels_high }
import ./workshop

var canvas: HTMLCanvasElement? = none
var pixels_wide = 0.0

fn follow_size(element: HTMLCanvasElement) {
  @canvas = element
  ResizeObserver(_ => {
    @pixels_wide = (F64(element.client_width) * window.device_pixel_ratio).round()
  }).observe(element)
}

task repaint {
  restart on @pixels_wide, workshop.level_number

  element = @canvas else return
  pen = element.get_context("2d") else return
  width = @pixels_wide.to_int_clamped(1, 8000)
  if element.width != width {
    element.width = width
    element.height = pixels_high(@pixels_wide).to_int_clamped(1, 8000)
  }

  paint(pen, @pixels_wide, workshop.level.site)
}

pub view Stage() {
  <canvas role="img" aria-label="The building site" on.mount={follow_size(element)}></canvas>
}
