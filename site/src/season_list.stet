// The share that a season has to hold, and each species' season in words.
import ./bird_row { BirdRow }
import ./flock { Bird }
import ./viewing

pub view SeasonList() {
  <section aria-label="Seasons">
    <label>
      <span>
        "The shortest stretch that holds " <strong>"{viewing.share}%"</strong> " of sightings"
      </span>
      <input
        type="range"
        aria-label="Share of sightings"
        min="50"
        max="100"
        value={viewing.share}
        on.input={viewing.set_share(value)}
      />
    </label>
    <ul class="seasons">
      for index, bird in viewing.birds {
        <li><SeasonRow bird={bird} is_lit={index == viewing.lit}/></li>
      }
    </ul>
    if viewing.birds.is_empty() {
      <p class="muted">"No birds yet. A season appears with the first one that you count."</p>
    }
  </section>
}

view SeasonRow(bird: Bird, is_lit: Bool) {
  season = bird.season

  <BirdRow
    class="season"
    name={bird.name}
    hue={bird.hue}
    is_lit={is_lit}
    aria-description={season.run.name()}
  >
    <span class="dates">{season.run.name()}</span>
    <small class="held">
      "{season.held.with_commas()} of {season.total.with_noun("sighting", "sightings")}"
    </small>
    <small class="length">
      {season.run.length.with_noun("day", "days")}
      if season.run.crosses_new_year() { ", across New Year" }
    </small>
  </BirdRow>
}
