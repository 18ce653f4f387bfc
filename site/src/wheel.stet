// The canvas, and the task that keeps it painted.
import browser
import ./paint { paint_wheel }
import ./viewing

pub view Wheel() {
  var pixels = 0

  fn fit(canvas: HTMLCanvasElement) {
    @pixels = (F64(canvas.client_width) * window.device_pixel_ratio).round().to_int_clamped(0, 2400)
  }

  task repaint {
    restart on viewing.drawn, @pixels

    await next_draw()
    canvas = document.element("canvas#wheel")
    paint_wheel(canvas.get_context("2d") else return, @pixels, viewing.drawn)
  }

  <div class="wheel">
    <canvas
      id="wheel"
      width={@pixels}
      height={@pixels}
      role="img"
      aria-label="A spiral of sightings, with one turn for each year"
      on.mount={ResizeObserver(_ => fit(element)).observe(element)}
    ></canvas>
  </div>
}
