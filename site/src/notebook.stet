// The person's own journal, which is kept in the browser. The sample stands in while it's empty.
import router
import storage
import time { Date }
import extra/undo
import ./journal { Counts, Journal }
import ./sample { sample_journal }
import ./tab_lock { Lock, with_lock }

var history = undo.History<Journal>.new(max_steps: 20)

live saved = storage.slot("journal", Journal {}, area: :unsent)

// Undo ends when another tab saves. The slot can't tell us that, since after a failed save it keeps
// its own value. So this is the text that was stored after this tab's last change.
var text_left: Text? = none
live other_tabs = storage.watch("journal", on.outside_change: catch_up())

fn stored_text() -> Text? { Storage.get(:unsent, "journal") }

live example = sample_journal()

pub live own = joined(@saved.value)
pub live is_sample = @own.days.is_empty()
pub live shown = if @is_sample { @example } else { @own }
pub live can_undo = @history.can_undo()
pub live is_unreadable = @saved.is_unreadable
pub live is_unsaved = @saved.has_failed

// The slot's `from_text` could do this, but it would then keep the old text too, and so leave a
// large journal no room to grow.
fn joined(take journal: Journal) -> Journal {
  journal.join_spellings()
  journal
}

// How many changes are waiting for the lock.
var waiting = 0

task guard_unsaved_journal {
  run while (@is_unsaved and not @is_sample) or @waiting > 0

  await router.ask_before_leaving("Leave without saving your journal?")
}

// A tab that was asleep may not have heard of another's save.
pub fn catch_up() {
  @saved.read_again()
  if stored_text() != @text_left { @history.clear() }
}

// While the work runs, `own` is the latest journal, and no other tab can change it.
pub fn while_locked(work: fn(Lock)) {
  @waiting += 1
  await with_lock(lock => {
    @waiting -= 1
    catch_up()
    work(lock)
  })
}

// The form's counts replace all that the journal had for that date.
pub fn log_day(lock: Lock, date: Date, counts: Counts) {
  change(lock, it => it.log_day(date, counts))
}

// Each of the file's counts replaces the journal's, and the rest of its day stays.
pub fn apply_file(lock: Lock, file: Journal) { change(lock, it => it.apply_file(file)) }

pub action forget(date: Date) {
  queue if running

  await while_locked(lock => change(lock, it => it.forget(date)))
}

pub action remove(species: Text) {
  queue if running

  await while_locked(lock => change(lock, it => it.remove(species)))
}

pub action allow(species: Text) {
  queue if running

  await while_locked(lock => change(lock, it => it.allow(species)))
}

pub action erase() {
  queue if running

  await while_locked(lock => change(lock, it => it = Journal {}))
}

fn change(lock: Lock, make_change: pure fn(edit Journal)) {
  before = save(lock, make_change)
  if before != @own { @history.record(before) }
}

pub action undo_change() {
  queue if running

  await while_locked(lock => {
    var earlier = copy @own
    if @history.undo(edit earlier) { _ = save(lock, it => it = copy earlier) }
  })
}

// Returns the journal as it was. Unlike the slot's `set`, its `change` won't write an unsaved
// journal over one that another tab has saved since.
fn save(_lock: Lock, make_change: pure fn(edit Journal)) -> Journal {
  before = @saved.change(it => {
    it.join_spellings()
    was = copy it
    make_change(edit it)
    was
  })

  @text_left = stored_text()
  before
}
