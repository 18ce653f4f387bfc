// The lit species' years as tables, which say in words what Rings and Arrivals show.
import fields
import extra/data_table
import ./calendar { slot_at, slot_name }
import ./flock { Bird }
import ./migration { Migration, first_name, last_name }

pub data Arrival { year: Text, season: Text, days_late: Int?, verdict: Text }
pub Arrival is fields.Fields

fn arrivals_of(bird: Bird) -> List<Arrival> {
  bird.visits.map(visit => Arrival {
    year: visit.name(bird.season.run),
    season: visit.season?.run.name() else "–",
    days_late: visit.timing.days_late(),
    verdict: visit.timing.label(),
  })
}

pub view ArrivalTable(bird: Bird) {
  live columns = [
    data_table.column("year", "Year"),
    data_table.column("season", "Its own season", sortable: false),
    data_table.column("days_late", "Opened"),
  ]
  live table = data_table.table(
    arrivals_of(bird),
    row => row.year,
    @columns,
    default_sort: "-year",
    is_paged: false,
  )

  <section class="arrivals">
    if bird.usual_opening() is some(slot) { <p>"Usually opens {slot_name(slot)}"</p> }
    <data_table.Table
      table={@table}
      label="{bird.name}, year by year"
      cards={false}
      style.max-height="24rem"
    >
      view cell(row, field) {
        match field {
          "days_late" => <Verdict words={row.verdict} days_late={row.days_late}/>
          else => "{@table.cell_text(row, field)}"
        }
      }
    </data_table.Table>
  </section>
}

view Verdict(words: Str, days_late: Int?) {
  delay = days_late else 0

  <span class.early={delay < 0} class.late={delay > 0}>{words}</span>
}

pub data StayRow { year: Text, first: Text, days_late: Int?, last: Text }
pub StayRow is fields.Fields

fn stay_rows(bird: Bird, migration: Migration) -> List<StayRow> {
  bird.visits.filter_map(visit => {
    (stay, days_late) = (migration.stays.get(visit.year), migration.days_late(visit.year))
    is_past = visit.year < migration.this_year
    has_come = visit.year == migration.this_year and stay is not none
    if not (is_past or has_come) { return none }
    StayRow {
      year: visit.name(bird.season.run),
      first: stay.map(it => first_name(it.first, days_late)) else visit.timing.label(),
      days_late,
      last: stay.map(it => last_name(it.last, is_past)) else "–",
    }
  })
}

// `bird` has to be the one at 90%, so that its years are the migration's.
pub view StayTable(bird: Bird, migration: Migration) {
  live columns = [
    data_table.column("year", "Year"),
    data_table.column("first", "First", sortable: false),
    data_table.column("last", "Last", sortable: false),
  ]
  live table = data_table.table(
    stay_rows(bird, migration),
    row => row.year,
    @columns,
    default_sort: "-year",
    is_paged: false,
  )

  <section class="arrivals">
    <div class="usual">
      if migration.usual_first is some(day) { <p>"Usually first {slot_name(slot_at(day))}"</p> }
      if migration.usual_last is some(day) { <p>"Usually last {slot_name(slot_at(day))}"</p> }
    </div>
    <data_table.Table
      table={@table}
      label="{bird.name}, first and last in each year"
      cards={false}
      style.max-height="24rem"
    >
      view cell(row, field) {
        match field {
          "first" => <Verdict words={row.first} days_late={row.days_late}/>
          else => "{@table.cell_text(row, field)}"
        }
      }
    </data_table.Table>
  </section>
}
