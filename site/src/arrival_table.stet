// The lit species' years as a table, which says in words what its rings show.
import fields
import extra/data_table
import ./calendar { slot_name }
import ./flock { Bird }

pub data Arrival { year: Text, season: Text, days_late: Int?, verdict: Text }
pub Arrival is fields.Fields

fn arrivals_of(bird: Bird) -> List<Arrival> {
  bird.visits.map(visit => Arrival {
    year: visit.name(bird.season.run),
    season: visit.season?.run.name() else "–",
    days_late: visit.timing.days_late(),
    verdict: visit.timing.label(),
  })
}

pub view ArrivalTable(bird: Bird) {
  live columns = [
    data_table.column("year", "Year"),
    data_table.column("season", "Its own season", sortable: false),
    data_table.column("days_late", "Opened"),
  ]
  live table = data_table.table(
    arrivals_of(bird),
    row => row.year,
    @columns,
    default_sort: "-year",
    is_paged: false,
  )

  <section class="arrivals">
    if bird.usual_opening() is some(slot) { <p>"Usually opens {slot_name(slot)}"</p> }
    <data_table.Table
      table={@table}
      label="{bird.name}, year by year"
      cards={false}
      style.max-height="24rem"
    >
      view cell(row, field) {
        delay = row.days_late else 0
        match field {
          "days_late" => <span class.early={delay < 0} class.late={delay > 0}>{row.verdict}</span>
          else => "{@table.cell_text(row, field)}"
        }
      }
    </data_table.Table>
  </section>
}
