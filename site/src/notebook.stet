// The person's own journal, and each way to change it. The sample stands in while it's empty.
import router
import storage
import time { Date }
import extra/undo
import ./journal { Counts, Journal }
import ./sample { sample_journal }
import ./tab_lock { Lock, with_lock }

part notebook/saving

live example = sample_journal()

pub live is_sample = @own.days.is_empty()
pub live shown = if @is_sample { @example } else { @own }

// The form and a file read the journal to work out their change, so they already hold the lock.

// The form's counts replace all that the journal had for that date.
pub fn log_day(lock: Lock, date: Date, counts: Counts) {
  change(lock, it => it.log_day(date, counts))
}

// Each of the file's counts replaces the journal's, and the rest of its day stays.
pub fn apply_file(lock: Lock, file: Journal) { change(lock, it => it.apply_file(file)) }

// These wait for the lock themselves. They aren't one action, since its single queue would hold a
// change back behind one of another kind, and a later Save or Undo could then overtake it.

pub action forget(date: Date) {
  queue if running

  await lock_and_change(it => it.forget(date))
}

pub action remove(species: Text) {
  queue if running

  await lock_and_change(it => it.remove(species))
}

pub action allow(species: Text) {
  queue if running

  await lock_and_change(it => it.allow(species))
}

pub action erase() {
  queue if running

  await lock_and_change(it => it = Journal {})
}

fn lock_and_change(make_change: pure fn(edit Journal)) {
  await while_locked(lock => change(lock, make_change))
}
