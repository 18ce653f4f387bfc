// The wheel, with its controls and its key in the corners.
import ./viewing
import ./wheel { Wheel }

pub view Stage() {
  <div class="stage">
    <label class="hold">
      <input
        type="checkbox"
        role="switch"
        checked={viewing.is_held}
        on.change={viewing.hold(checked)}
      />
      "Hold this bird"
    </label>
    <Wheel/>
  </div>
}
