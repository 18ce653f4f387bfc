// The dialog in which a day is logged, corrected or taken back.
import time { Date }
import widgets/dialog
import ./calendar { date_name }
import ./entry { Line, counts_of, lines_for }
import ./journal { Counts, Journal, date_problem }
import ./notebook
import ./viewing

fn saved_lines(date: Date) -> List<Line> {
  lines = lines_for(notebook.own.species(), notebook.own.days.get(date) else Counts())
  if lines.is_empty() { [Line { is_new: true }] } else { lines }
}

pub view DayForm(first_date: Date, on.close) {
  var date: Date? = first_date
  var lines = saved_lines(first_date)
  var has_typed = false
  var problem = ""
  live is_logged = @date is some(date) and notebook.own.days.has(date)

  // Counts that were typed stay when the date is put right. Otherwise they follow it.
  fn follow_date() {
    @problem = ""
    if not @has_typed and @date is some(date) { @lines = saved_lines(date) }
  }

  fn save() {
    day = @date else return
    if date_problem(day, notebook.today()) is some(reason) {
      @problem = "{date_name(day)} {reason}."
      return
    }

    counts = counts_of(@lines) catch mistake {
      @problem = mistake.message
      return
    }

    notebook.write(Journal { days: Map.of([day], it => (it, counts)) })
    viewing.choose_day(day)
    on.close()
  }

  fn take_back() {
    notebook.forget(@date else return)
    on.close()
  }

  // A stray click outside doesn't close this kind of dialog, so it loses nothing that was typed.
  <dialog.AlertDialog aria-label="A day's counts" on.close={on.close()}>
    <form on.submit={save()}>
      <h2>"A day's counts"</h2>
      if notebook.is_sample {
        <p class="muted">"This begins your own journal, in place of the sample."</p>
      }
      <label>
        "Date"
        <input type="date" required value={edit @date} on.input={follow_date()}/>
      </label>
      <div class="lines" on.input={@has_typed = true}>
        for index in 0..@lines.size {
          <CountField line={edit @lines[index]} number={index + 1}/>
        }
      </div>
      <button type="button" class="link" on.click={@lines.push(Line { is_new: true })}>
        "Add a species"
      </button>
      <p class="muted">
        "A blank count means that you watched and saw none."
        if @is_logged { " Saving replaces what your journal has for this day." }
      </p>
      if not @problem.is_empty() { <p role="alert" class="alert danger">{@problem}</p> }
      <footer>
        if @is_logged {
          <button type="button" class="ghost" on.click={take_back()}>"I didn't watch"</button>
        }
        <button type="button" on.click={on.close()}>"Cancel"</button>
        <button class="primary">"Save"</button>
      </footer>
    </form>
  </dialog.AlertDialog>
}

view CountField(edit line: Line, number: Int) {
  if @line.is_new {
    <div class="line">
      <input
        aria-label="Species {number}"
        placeholder="Species"
        autofocus
        value={edit @line.species}
      />
      <input
        aria-label="Count {number}"
        placeholder="Count"
        inputmode="numeric"
        value={edit @line.count}
      />
    </div>
  } else {
    <label class="line">
      <span>{@line.species}</span>
      <input placeholder="0" inputmode="numeric" value={edit @line.count}/>
    </label>
  }
}
