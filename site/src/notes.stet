// The column beside the wheel.
import browser
import ./framing
import ./notebook
import ./viewing

// What's in it is taller for some days and birds than for others. A page that got shorter could
// scroll, and move the wheel under the pointer, so the column keeps the most height that it has
// had.
pub view Notes(children: view()) {
  var least_height = 0.0
  var window_size = (0.0, 0.0)

  fn keep_height() {
    @least_height = document.element("div.notes").get_bounding_client_rect().height
  }

  fn watch_sizes(column: HTMLElement) {
    ResizeObserver(_ => keep_height()).observe(column)
    window.on_resize(_ => @window_size = (window.inner_width, window.inner_height))
  }

  task start_afresh {
    restart on @window_size, viewing.layout, framing.species, notebook.shown

    @least_height = 0.0
    await next_draw()
    keep_height()
  }

  <div class="notes" style.min-height="{@least_height}px" on.mount={watch_sizes(element)}>
    children()
  </div>
}
