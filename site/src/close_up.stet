// One day's counts, and the days round it at a size where each can be seen and pressed.
import time { Date }
import ./calendar { date_at, date_name, place_of }
import ./framing
import ./journal { Counts, Reading }
import ./legend { DayMark }
import ./notebook
import ./viewing

pub view CloseUp(on.log) {
  <section class="close-up" aria-label="Close-up">
    <div role="status">
      <h2>{date_name(viewing.day)}</h2>
      <p>{summary(viewing.day_counts)}</p>
    </div>
    if not notebook.is_sample {
      <button class="change small" on.click={on.log()}>"Edit this day"</button>
    }
    <ol>
      for day in viewing.nearby_days {
        <li>
          if date_at(day.place) is some(date) {
            <DayButton date={date} reading={day.reading}/>
          } else {
            <span class="sr-only">"This year has no February 29"</span>
          }
        </li>
      }
    </ol>
  </section>
}

view DayButton(date: Date, reading: Reading) {
  <button
    type="button"
    class="plain"
    class.unwatched={reading == :unwatched}
    aria-label="{date_name(date)}: {reading_name(reading)}"
    disabled={not framing.all_years.has(place_of(date))}
    aria-pressed={date == viewing.day}
    on.click={viewing.choose_day(date)}
  >
    <DayMark reading={reading} record={viewing.lit_bird?.record else 1}/>
    <small>"{date.day}"</small>
  </button>
}

fn reading_name(reading: Reading) -> Text {
  match reading {
    :seen(count) => "saw {count}"
    :zero => "saw none"
    :unwatched | :no_such_day => "didn't watch"
  }
}

fn summary(day_counts: Counts?) -> Text {
  counts = day_counts else return "Didn't watch."
  var seen = counts.map((name, count) => (name, count)).filter(((_, count)) => count > 0)
  if seen.is_empty() { return "Watched, and saw no birds." }
  seen.sort_by(((_, count)) => -count)
  seen.map(((name, count)) => "{count.with_commas()} {name}").join(", ")
}
