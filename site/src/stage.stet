// The wheel, with its controls and its key in the corners.
import widgets/tabs
import ./legend { Legend }
import ./viewing { Layout }
import ./wheel { Wheel }

pub view Stage() {
  <div class="stage">
    <div class="controls">
      <tabs.Tabs
        id="layout"
        aria-label="View"
        items={Layout.all}
        selected={viewing.layout}
        on.select={viewing.set_layout(value)}
      >
        view label(layout) { {layout.label} }
      </tabs.Tabs>
      <label class="hold">
        <input
          type="checkbox"
          role="switch"
          checked={viewing.is_held}
          on.change={viewing.hold(checked)}
        />
        "Hold this bird"
      </label>
    </div>
    <tabs.Panel id="layout" class="panel"><Wheel/></tabs.Panel>
    <Legend
      has_arrivals={viewing.layout == :rings}
      has_usual_opening={viewing.lit_bird?.usual_opening() is not none}
    />
  </div>
}
