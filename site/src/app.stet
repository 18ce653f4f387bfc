import time { Date }
import uploads
import widgets/dialog
import widgets/toasts
import ./close_up { CloseUp }
import ./colors
import ./day_form { DayForm }
import ./framing
import ./framing_fields { SpeciesPicker, YearSlider }
import ./journal_bar { JournalBar }
import ./notebook
import ./notes { Notes }
import ./season_list { SeasonList }
import ./stage { Stage }
import ./this_year { ThisYear }
import ./transfer
import ./viewing
import ./wall_clock
import ./wheel
import ./year_table { ArrivalsTable, RingsTable }

view Page() {
  var logging: Date? = none

  <uploads.DropZone class="dark" on.files={transfer.open_files(value)}>
    <main
      style.--hue={viewing.lit_bird?.hue else 160.0}
      style.--least-wheel="{wheel.least_width}px"
      style.--pearl={colors.pearl}
      style.--early={colors.early_color}
      style.--late={colors.late_color}
      style.--stay={colors.stay_color}
    >
      <header>
        <h1>"The Hummingbird Year"</h1>
        <p class="muted">"One turn a year. Tilt the wheel to make each bird flash."</p>
      </header>
      <Stage/>
      <Notes>
        <JournalBar on.log={@logging = wall_clock.today()}/>
        if framing.has_many_species { <SpeciesPicker/> }
        if framing.shown_years != framing.all_years { <YearSlider/> }
        if viewing.layout == :arrivals { <ThisYear/> } else { <SeasonList/> }
        if viewing.lit_bird is some(bird) {
          if viewing.layout == :rings { <RingsTable bird={bird}/> }
          if viewing.lit_outlook?.migration is some(migration) {
            <ArrivalsTable bird={bird} migration={migration}/>
          }
        }
        <CloseUp on.log={@logging = viewing.day}/>
      </Notes>
      if @logging is some(date) { <DayForm first_date={date} on.close={@logging = none}/> }
      <dialog.ConfirmDialog/>
      <toasts.ToastList/>
    </main>
  </uploads.DropZone>
}
