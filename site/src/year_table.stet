// The lit species' years as a table, which says in words what Rings or Arrivals shows.
import fields
import extra/data_table { Column }
import ./calendar { slot_at, slot_name }
import ./flock { Bird }
import ./migration { Migration, first_name, last_name }

// The verdict is colored by `days_late`. In Rings it's on the opening, and `dates` is the year's
// own season. In Arrivals it's on the first, and `dates` is the last.
pub data YearRow { year: Text, verdict: Text, days_late: Int?, dates: Text }
pub YearRow is fields.Fields

fn opening_rows(bird: Bird) -> List<YearRow> {
  bird.visits.map(visit => YearRow {
    year: visit.name(bird.season.run),
    verdict: visit.timing.label(),
    days_late: visit.timing.days_late(),
    dates: visit.season?.run.name() else "–",
  })
}

pub view RingsTable(bird: Bird) {
  live columns = [
    data_table.column("year", "Year"),
    data_table.column("dates", "Its own season", sortable: false),
    data_table.column("days_late", "Opened"),
  ]

  <YearTable label="{bird.name}, year by year" rows={opening_rows(bird)} columns={@columns}>
    if bird.usual_opening() is some(slot) { <p>"Usually opens {slot_name(slot)}"</p> }
  </YearTable>
}

fn stay_rows(bird: Bird, migration: Migration) -> List<YearRow> {
  bird.visits.filter_map(visit => {
    (stay, days_late) = (migration.stays.get(visit.year), migration.days_late(visit.year))
    is_past = visit.year < migration.this_year
    has_come = visit.year == migration.this_year and stay is not none
    if not (is_past or has_come) { return none }
    YearRow {
      year: visit.name(bird.season.run),
      verdict: stay.map(it => first_name(it.first, days_late)) else visit.timing.label(),
      days_late,
      dates: stay.map(it => last_name(it.last, is_past)) else "–",
    }
  })
}

// `bird` has to be the one at 90%, so that its years are the migration's.
pub view ArrivalsTable(bird: Bird, migration: Migration) {
  live columns = [
    data_table.column("year", "Year"),
    data_table.column("verdict", "First", sortable: false),
    data_table.column("dates", "Last", sortable: false),
  ]

  <YearTable
    label="{bird.name}, first and last in each year"
    rows={stay_rows(bird, migration)}
    columns={@columns}
  >
    <div class="usual">
      if migration.usual_first is some(day) { <p>"Usually first {slot_name(slot_at(day))}"</p> }
      if migration.usual_last is some(day) { <p>"Usually last {slot_name(slot_at(day))}"</p> }
    </div>
  </YearTable>
}

// `children` goes above the table. A column of `days_late` shows the verdict, but sorts by the
// days.
view YearTable(label: Str, rows: List<YearRow>, columns: [Column], children: view()) {
  live table =
    data_table.table(rows, row => row.year, columns, default_sort: "-year", is_paged: false)

  <section class="year-table">
    children()
    <data_table.Table table={@table} label={label} cards={false} style.max-height="24rem">
      view cell(row, field) {
        match field {
          "verdict" | "days_late" => <Verdict words={row.verdict} days_late={row.days_late}/>
          else => "{@table.cell_text(row, field)}"
        }
      }
    </data_table.Table>
  </section>
}

view Verdict(words: Str, days_late: Int?) {
  delay = days_late else 0

  <span class.early={delay < 0} class.late={delay > 0}>{words}</span>
}
