// The wheel, with its controls and its key in the corners.
import browser
import widgets/tabs
import ./legend { ArrivalsKey, Legend, RingsKey }
import ./viewing { Layout }
import ./wheel { Wheel }

pub view Stage() {
  var room: F64? = none
  live overflow = wheel.least_width - (@room else wheel.least_width)
  live scrolls = @overflow > 0.5

  task center_wheel {
    run while @scrolls

    await next_draw()
    document.element("div.panel").scroll_left = @overflow / 2.0
  }

  <div class="stage">
    <div class="controls">
      <tabs.Tabs
        id="layout"
        aria-label="View"
        items={Layout.all}
        selected={viewing.layout}
        on.select={viewing.set_layout(value)}
      >
        view label(layout) { {layout.label} }
      </tabs.Tabs>
      <label class="hold">
        <input
          type="checkbox"
          role="switch"
          checked={viewing.is_held}
          on.change={viewing.hold(checked)}
        />
        "Hold this bird"
      </label>
    </div>
    <tabs.Panel
      id="layout"
      class="panel"
      class.scrolls={@scrolls}
      on.mount={ResizeObserver(_ => { @room = F64(element.client_width) }).observe(element)}
    >
      <Wheel/>
    </tabs.Panel>
    <Legend>
      match viewing.layout {
        :spiral => {}
        :rings => <RingsKey has_usual_opening={viewing.lit_bird?.usual_opening() is not none}/>
        :arrivals => <ArrivalsKey
          has_usual_first={viewing.lit_outlook?.migration?.usual_first is not none}
        />
      }
    </Legend>
  </div>
}
