// The key to the wheel's marks.
import ./journal { Reading }
import ./marks { feather_outline, shaft_outline }
import ./plumage { feather_size }

// `children` is the key to what this view adds.
pub view Legend(children: view()) {
  <div class="legend">
    <ul aria-label="Key to the days">
      <li><Swatch readings={[:seen(1), :seen(4), :seen(9)]}/>"Seen: longer is more"</li>
      <li><Swatch readings={[:zero, :zero, :zero]}/>"Watched, and saw none"</li>
      <li><Swatch readings={[:zero, :unwatched, :zero]}/>"A gap: didn't watch"</li>
    </ul>
    children()
  </div>
}

pub view RingsKey(has_usual_opening: Bool) {
  <ul aria-label="Key to the arrivals">
    if has_usual_opening { <li><i class="usual"></i>"Usually opens"</li> }
    <li><i class="early"></i>"Opened early"</li>
    <li><i class="late"></i>"Opened late"</li>
  </ul>
}

pub view ArrivalsKey(has_usual_first: Bool) {
  <ul class="stays" aria-label="Key to the firsts and lasts">
    <li><i class="today"></i>"Today"</li>
    <li><i class="reach early"></i>"Came early"</li>
    <li><i class="reach late"></i>"Came late"</li>
    if has_usual_first { <li><i class="usual"></i>"Usually first"</li> }
    <li><i class="shade"></i>"First to last"</li>
    <li><i class="sure"></i>"Sure end"</li>
    <li><i class="unsure"></i>"Unsure, or so far"</li>
  </ul>
}

view Swatch(readings: [Reading]) {
  <span class="swatch">
    for index, reading in readings key index { <DayMark reading={reading} record={9}/> }
  </span>
}

// One day's mark, larger than on the wheel.
pub view DayMark(reading: Reading, record: Int) {
  <svg viewBox="-10 -40 20 46" aria-hidden="true">
    match reading {
      :seen(count) => {
        size = feather_size(count, record)
        <g transform="rotate(-90) scale({38.0 * size} {6.0 + 9.0 * size})">
          <path class="vane" d={feather_outline}/>
          <path class="shaft" d={shaft_outline}/>
        </g>
      }
      :zero => <circle r="4"/>
      :unwatched | :no_such_day => {}
    }
  </svg>
}
