// The fields for choosing species and years, which only a large journal needs.
import text_search
import widgets/combobox { Option }
import ./framing { most_species, most_years }

fn option(name: Text) -> Option { Option { value: name, label: name } }

pub view SpeciesPicker() {
  var typed = ""
  live matches = framing.all_species.filter(name => text_search.contains(name, @typed))

  <div>
    <combobox.MultiSelect
      aria-label="Species on the wheel"
      placeholder="Pick up to {most_species} species"
      chosen={framing.picks.map(option)}
      options={@matches.map(option)}
      on.search={@typed = value}
      on.change={framing.pick(value.map(it => it.value))}
    />
    if framing.picks.is_empty() {
      <small class="muted">
        of_all = "of your {framing.all_species.size} species"
        if framing.shown_guest is some(name) {
          "{name} is on the wheel for now."
        } else if framing.outlooks.any(it => it.is_expected()) {
          "Showing {most_species} {of_all}, expected birds first."
        } else {
          "Showing the {most_species} most counted {of_all}."
        }
      </small>
    }
  </div>
}

pub view YearSlider() {
  (shown, all) = (framing.shown_years, framing.all_years)

  <label>
    "The wheel shows {shown.first_year} to {shown.last_year}"
    <input
      type="range"
      aria-label="Last year on the wheel"
      min={all.first_year + most_years - 1}
      max={all.last_year}
      value={shown.last_year}
      on.input={framing.end_at(value)}
    />
    <small>"Seasons count every year, from {all.first_year} to {all.last_year}."</small>
  </label>
}
