// The person's own journal, which is kept in the browser. The sample stands in while it's empty.
import locale
import router
import storage
import time { Date }
import extra/undo
import ./journal { Counts, Journal }
import ./sample { sample_journal }
import ./turns { Turn, take_turn }

var history = undo.History<Journal>.new(max_steps: 20)

live saved = storage.slot("journal", Journal {}, area: :unsent)

// Undo ends when another tab saves. The slot can't tell us that, since after a failed save it keeps
// its own value. So this is the text that was stored after this tab's last change.
var text_left: Text? = none
live other_tabs = storage.watch("journal", on.outside_change: catch_up())

fn stored_text() -> Text? { Storage.get(:unsent, "journal") }

live example = sample_journal()

pub live own = joined(@saved.value)
pub live is_sample = @own.days.is_empty()
pub live shown = if @is_sample { @example } else { @own }
pub live can_undo = @history.can_undo()
pub live is_unreadable = @saved.is_unreadable
pub live is_unsaved = @saved.has_failed

// The slot's `from_text` could do this, but it would then keep the old text too, and so leave a
// large journal no room to grow.
fn joined(take journal: Journal) -> Journal {
  journal.join_spellings()
  journal
}

// How many changes are waiting for their turn.
var waiting = 0

task guard_unsaved_journal {
  run while (@is_unsaved and not @is_sample) or @waiting > 0

  await router.ask_before_leaving("Leave without saving your journal?")
}

pub fn today() -> Date { locale.local_date(Clock.now()) else time.date(Clock.now()) }

// Today, for what the page shows.
pub var current_day = today()

// A sleep until midnight would miss it if the device slept or changed its zone, so this looks as
// each minute begins.
task follow_the_date {
  loop {
    await sleep(1m - Duration.from_ms(Clock.now().ms().floor_mod(60_000)))
    if today() != @current_day { @current_day = today() }
  }
}

// A tab that was asleep may not have heard of another's save.
pub fn catch_up() {
  @saved.read_again()
  if stored_text() != @text_left { @history.clear() }
}

// While the work runs, `own` is the latest journal, and no other tab can change it.
pub fn in_turn(work: fn(Turn)) {
  @waiting += 1
  await take_turn(turn => {
    @waiting -= 1
    catch_up()
    work(turn)
  })
}

// The form's counts replace all that the journal had for that date.
pub fn log_day(turn: Turn, date: Date, counts: Counts) { change(turn, it => it.log_day(date, counts)) }

// Each of the file's counts replaces the journal's, and the rest of its day stays.
pub fn apply_file(turn: Turn, file: Journal) { change(turn, it => it.apply_file(file)) }

pub action forget(date: Date) {
  queue if running

  await in_turn(turn => change(turn, it => it.forget(date)))
}

pub action remove(species: Text) {
  queue if running

  await in_turn(turn => change(turn, it => it.remove(species)))
}

pub action allow(species: Text) {
  queue if running

  await in_turn(turn => change(turn, it => it.allow(species)))
}

pub action erase() {
  queue if running

  await in_turn(turn => change(turn, it => it = Journal {}))
}

fn change(turn: Turn, make_change: pure fn(edit Journal)) {
  before = save(turn, make_change)
  if before != @own { @history.record(before) }
}

pub action undo_change() {
  queue if running

  await in_turn(turn => {
    var earlier = copy @own
    if @history.undo(edit earlier) { _ = save(turn, it => it = copy earlier) }
  })
}

// Returns the journal as it was. Unlike the slot's `set`, its `change` won't write an unsaved
// journal over one that another tab has saved since.
fn save(_turn: Turn, make_change: pure fn(edit Journal)) -> Journal {
  before = @saved.change(it => {
    it.join_spellings()
    was = copy it
    make_change(edit it)
    was
  })

  @text_left = stored_text()
  before
}
