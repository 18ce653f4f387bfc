// A row of the seasons or of "This year". It has a bird's feather and name, and lights that bird.
import ./viewing

// Only a bird that's on the wheel has a hue. `children` fills the rest of the row's grid.
pub view BirdRow(name: Str, hue: F64?, is_lit: Bool, children: view(), ...button) {
  <button
    type="button"
    class="bird-row plain"
    class.on-wheel={hue is not none}
    style.--hue={hue else 0.0}
    aria-label={name}
    aria-pressed={is_lit}
    on.click={viewing.choose(name)}
    ...
  >
    <span class="name">{name}</span>
    children()
  </button>
}
