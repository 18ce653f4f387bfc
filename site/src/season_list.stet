// The share that a season has to hold, and each species' season in words.
import ./flock { Bird }
import ./viewing

pub view SeasonList() {
  <section aria-label="Seasons">
    <label>
      <span>
        "The shortest stretch that holds " <strong>"{viewing.share}%"</strong> " of sightings"
      </span>
      <input
        type="range"
        aria-label="Share of sightings"
        min="50"
        max="100"
        value={viewing.share}
        on.input={viewing.set_share(value)}
      />
    </label>
    <ul class="seasons">
      for bird in viewing.birds { <li><SeasonRow bird={bird}/></li> }
    </ul>
  </section>
}

view SeasonRow(bird: Bird) {
  season = bird.season

  <div class="season" style.--hue={bird.hue}>
    <span class="name">{bird.name}</span>
    <span class="dates">{season.run.name()}</span>
    <small class="held">
      "{season.held.with_commas()} of {season.total.with_noun("sighting", "sightings")}"
    </small>
    <small class="length">
      {season.run.length.with_noun("day", "days")}
      if season.run.crosses_new_year() { ", across New Year" }
    </small>
  </div>
}
