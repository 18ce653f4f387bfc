// The wheel on the page: its canvas, the pointer over it, and the task that keeps it painted.
import browser
import ./calendar { Place, place_of, slot_at, slot_of }
import ./framing
import ./hub { Hub }
import ./marks { Theme }
import ./notebook
import ./paint { Frame, Scene, paint_undercoat, paint_wheel }
import ./pose { Pose }
import ./spiral { Point, Spiral, bead_clearance, middle_angle, polar, wheel_radius }
import ./tilt { eye_distance, lean }
import ./viewing { Layout }
import ./wall_clock

// With fewer of the screen's pixels across the wheel, some gaps can't be told from zeros.
const least_pixels = 550

var pixel_ratio = window.device_pixel_ratio
pub live least_width = F64(least_pixels) / @pixel_ratio

var pixels = 0
var pose = Pose {}
var theme = Theme.ordinary

live goal = Pose {
  toward: viewing.pointer else Point {},
  glows: List.filled_by(viewing.birds.size, index => if index == viewing.lit { 1.0 } else { 0.0 }),
  wound: 1.0,
  fan: if viewing.layout == :spiral { 0.0 } else { 1.0 },
}

live scene: Scene = match viewing.layout {
  :spiral | :rings => :spiral_or_rings
  :arrivals => {
    on_wheel = framing.outlooks.filter(it => framing.species.has(it.name))
    migrations = Map.of_pairs(on_wheel.filter_map(it => (it.name, try it.migration)))
    :arrivals(slot_of(wall_clock.current_day), migrations)
  }
}

task repaint_undercoat {
  restart on viewing.drawn, @pixels

  await next_draw()
  pen = document.element("canvas#undercoat").get_context("2d") else return
  paint_undercoat(pen, viewing.drawn)
}

// This paints until the picture has come to rest, so a still wheel costs nothing.
task repaint {
  run while @pixels > 0
  restart on viewing.drawn, @scene, @goal, @pixels, @theme

  is_calm = Window.matches_media("(prefers-reduced-motion: reduce)")
  var last_frame: F64? = none
  loop {
    now = await Window.next_frame()
    seconds = (now - (last_frame else (now - 16.0))).clamp(0.0, 250.0) / 1000.0
    last_frame = now
    @pose = if is_calm { @goal } else { @pose.eased(@goal, seconds) }
    pen = document.element("canvas#wheel").get_context("2d") else return
    undercoat = document.element("canvas#undercoat")
    frame = Frame {
      pen,
      undercoat,
      chart: viewing.drawn,
      lit: viewing.lit,
      pose: @pose,
      theme: @theme,
    }

    paint_wheel(frame, @scene)
    if @pose == @goal { return }
  }
}

table description(layout: Layout) -> Str {
  :spiral   => "A spiral of sightings, with one turn for each year"
  :rings    => "A ring for each species' season, with the lit one fanned out by year"
  :arrivals => "The lit species fanned out by year, each from its first bird to its last"
}

fn fit() {
  width = document.element("div.wheel").get_bounding_client_rect().width
  @pixels = (width * window.device_pixel_ratio).round().to_int_clamped(0, 2400)
}

// Zooming, or moving to another screen, can change the pixels without changing the canvas's size.
task follow_pixel_ratio {
  loop {
    _ = await window.match_media("(resolution: {window.device_pixel_ratio}dppx)").next_change()
    @pixel_ratio = window.device_pixel_ratio
    fit()
  }
}

task follow_forced_colors {
  forced = window.match_media("(forced-colors: active)")
  loop {
    @theme = if forced.matches { :high_contrast } else { :ordinary }
    _ = await forced.next_change()
  }
}

fn point_of(event: PointerEvent) -> Point {
  scale = 2.0 * wheel_radius / event.width
  Point { x: event.x * scale - wheel_radius, y: event.y * scale - wheel_radius }
}

// The arrow keys don't scroll, so a wheel that's too large for its window follows the marker.
action walk(days: Int, years: Int) {
  restart if running

  viewing.walk(days, years)
  await next_draw()
  if @pixels <= least_pixels and document.query_selector(".marker") is some(marker) {
    marker.scroll_into_view(block: :nearest, inline: :nearest)
  }
}

pub view Wheel() {
  var is_pressed = false

  fn let_go() {
    @is_pressed = false
    viewing.point_away()
  }

  <div
    class="wheel"
    role="group"
    aria-label="The wheel. The arrow keys move by a day or a year."
    tabindex="0"
    on.keydown.left.prevent={walk(-1, 0)}
    on.keydown.right.prevent={walk(1, 0)}
    on.keydown.up.prevent={walk(0, 1)}
    on.keydown.down.prevent={walk(0, -1)}
    on.pointerdown={
      @is_pressed = event.button == 0

      // A mouse has already pointed, and keeps the day that's shown even if the page has scrolled.
      if event.touch or event.pen { viewing.point_at(point_of(event)) }
    }
    on.pointermove={viewing.point_at(point_of(event))}
    on.pointerup={
      if @is_pressed { viewing.choose_pointed() }
      @is_pressed = false
    }
    on.pointerleave={let_go()}
    on.pointercancel={let_go()}
  >
    <div
      class="plate"
      style.--eye="{eye_distance / wheel_radius * 50.0}cqw"
      style.--axis-x={-@pose.toward.y}
      style.--axis-y={@pose.toward.x}
      style.--lean="{lean(@pose.toward)}rad"
    >
      <canvas
        id="wheel"
        width={@pixels}
        height={@pixels}
        role="img"
        aria-label={description(viewing.layout)}
        on.mount={ResizeObserver(_ => fit()).observe(element)}
      ></canvas>
      <canvas id="undercoat" width={@pixels} height={@pixels} hidden></canvas>
      if viewing.lit_bird is some(bird) {
        <Hub bird={bird} caption={viewing.lit_outlook?.status.label() else bird.season.run.name()}/>
      }
      if viewing.layout == :spiral and @pose.wound == 1.0 {
        <Marker place={place_of(viewing.day)} spiral={viewing.drawn.spiral}/>
      }
    </div>
  </div>
}

const widest_marker = 18.0

// A ring that stands on the day in the close-up. It fits between two rows of beads, so that it
// hides no zero and fills no gap.
view Marker(place: Place, spiral: Spiral) {
  width = min(spiral.pitch() - 2.0 * bead_clearance, widest_marker)
  radius = spiral.radius_at(place) + bead_clearance + width / 2.0
  center = polar(middle_angle(slot_at(place)), radius)

  <div
    class="marker"
    style.width="{50.0 * width / wheel_radius}%"
    style.left="{50.0 + 50.0 * center.x / wheel_radius}%"
    style.top="{50.0 + 50.0 * center.y / wheel_radius}%"
  ></div>
}
