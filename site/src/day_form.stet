// The dialog in which a day is logged, corrected or taken back.
import browser
import router
import time { Date }
import widgets/dialog
import ./calendar { date_name }
import ./date_limits { date_problem }
import ./entry { Line, counts_of, refreshed }
import ./journal { Counts }
import ./notebook
import ./viewing
import ./wall_clock

fn lines_on(date: Date, so_far: [Line]) -> List<Line> {
  lines = refreshed(so_far, notebook.own.species(), notebook.own.days.get(date) else Counts())
  if lines.is_empty() { [Line { source: :new_species }] } else { lines }
}

pub view DayForm(first_date: Date, on.close) {
  var date: Date? = first_date
  var lines = lines_on(first_date, [])
  var problem = ""
  live is_logged = @date is some(date) and notebook.own.days.has(date)

  // A count that she hasn't typed follows the date, and whatever another tab saves.
  task follow_journal {
    restart on @date, notebook.own

    if @date is some(date) { @lines = lines_on(date, @lines) }
  }

  task guard_typed_counts {
    run while @lines.any(line => line.is_typed())

    await router.ask_before_leaving("Leave without saving these counts?")
  }

  // A click that changes the page empties a field that isn't a count, which would then mean zero.
  fn add_species() {
    if document.element("form#day").report_validity() { @lines.push(Line { source: :new_species }) }
  }

  fn save() {
    day = @date else return
    if date_problem(day, wall_clock.today()) is some(reason) {
      @problem = "{date_name(day)} {reason}."
      return
    }

    await notebook.while_locked(lock => {
      @lines = lines_on(day, @lines)
      counts = counts_of(@lines) catch mistake {
        @problem = mistake.message
        return
      }

      notebook.log_day(lock, day, counts)
      viewing.choose_day(day)
      _ = on.close()
    })
  }

  fn take_back() {
    notebook.forget(@date else return)
    on.close()
  }

  // A stray click outside doesn't close this kind of dialog, so it loses nothing that was typed.
  <dialog.AlertDialog aria-label="A day's counts" on.close={on.close()}>
    <form id="day" on.submit={await save()}>
      <h2>"A day's counts"</h2>
      if notebook.is_sample {
        <p class="muted">"This begins your own journal, in place of the sample."</p>
      }
      <label>
        "Date"
        <input type="date" required value={edit @date} on.input={@problem = ""}/>
      </label>
      <div class="lines">
        for index in 0..@lines.size {
          // Another tab may remove a species. Dropping its line would move what's typed below it.
          if @lines[index].source == :journal and notebook.own.is_removed(@lines[index].species) {
            continue
          }

          <CountField line={edit @lines[index]} number={index + 1}/>
        }
      </div>
      <button type="button" class="link" on.click={add_species()}>"Add a species"</button>
      <p class="muted">
        "A blank count means that you watched and saw none."
        if @is_logged { " Saving replaces what your journal has for this day." }
      </p>
      if not @problem.is_empty() { <p role="alert" class="alert danger">{@problem}</p> }
      <footer>
        if @is_logged {
          <button type="button" class="ghost" on.click={take_back()}>"I didn't watch"</button>
        }
        <button type="button" on.click={on.close()}>"Cancel"</button>
        <button class="primary">"Save"</button>
      </footer>
    </form>
  </dialog.AlertDialog>
}

view CountField(edit line: Line, number: Int) {
  if @line.source == :new_species {
    <div class="line">
      <input
        aria-label="Species {number}"
        placeholder="Species"
        autofocus
        value={edit @line.species}
      />
      <input
        aria-label="Count {number}"
        placeholder="Count"
        inputmode="numeric"
        value={edit @line.count}
      />
    </div>
  } else {
    <label class="line">
      <span>{@line.species}</span>
      <input
        placeholder="0"
        inputmode="numeric"
        value={edit @line.count}
        on.input={@line.source = :typed_over}
      />
    </label>
  }
}
