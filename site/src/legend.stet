// The key to the wheel's marks.
import ./journal { Reading }
import ./marks { feather_outline, shaft_outline }
import ./plumage { feather_size }

pub view Legend(has_arrivals: Bool, has_usual_opening: Bool) {
  <div class="legend">
    <ul aria-label="Key to the days">
      <li><Swatch readings={[:seen(1), :seen(4), :seen(9)]}/>"Seen: longer is more"</li>
      <li><Swatch readings={[:zero, :zero, :zero]}/>"Watched, and saw none"</li>
      <li><Swatch readings={[:zero, :unwatched, :zero]}/>"A gap: didn't watch"</li>
    </ul>
    if has_arrivals {
      <ul aria-label="Key to the arrivals">
        if has_usual_opening { <li><i class="usual"></i>"Usually opens"</li> }
        <li><i class="early"></i>"Opened early"</li>
        <li><i class="late"></i>"Opened late"</li>
      </ul>
    }
  </div>
}

view Swatch(readings: [Reading]) {
  <span class="swatch">
    for index, reading in readings key index { <DayMark reading={reading} record={9}/> }
  </span>
}

// One day's mark, larger than on the wheel.
pub view DayMark(reading: Reading, record: Int) {
  <svg viewBox="-10 -40 20 46" aria-hidden="true">
    match reading {
      :seen(count) => {
        size = feather_size(count, record)
        <g transform="rotate(-90) scale({38.0 * size} {6.0 + 9.0 * size})">
          <path class="vane" d={feather_outline}/>
          <path class="shaft" d={shaft_outline}/>
        </g>
      }
      :zero => <circle r="4"/>
      :unwatched | :no_such_day => {}
    }
  </svg>
}
