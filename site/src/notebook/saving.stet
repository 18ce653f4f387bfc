// Keeps the journal in the browser, so that no tab loses another's work. A change goes this way:
//
// 1. `while_locked` waits until no other tab is changing the journal.
// 2. `catch_up` reads what's saved, and ends Undo if another tab has saved since this one did.
// 3. `change` makes the change and records it for Undo, or `undo_change` takes one back.
// 4. Both do so through `save`, which is all that writes the journal. It notes the text that it
//    left in storage, for the next `catch_up` to compare.
part of notebook

live saved = storage.slot("journal", Journal {}, area: :unsent)
var history = undo.History<Journal>.new(max_steps: 20)

// What was stored after this tab's last change. The slot can't tell us that another tab has saved
// since, because after a failed save it keeps its own value.
var text_left: Text? = none

// How many changes are waiting for the lock.
var waiting = 0

pub live own = joined(@saved.value)
pub live can_undo = @history.can_undo()
pub live is_unreadable = @saved.is_unreadable
pub live is_unsaved = @saved.has_failed

// The slot's `from_text` could do this, but it would then keep the old text too, and so leave a
// large journal no room to grow.
fn joined(take journal: Journal) -> Journal {
  journal.join_spellings()
  journal
}

// While the work runs, `own` is the latest journal, and no other tab can change it.
pub fn while_locked(work: fn(Lock)) {
  @waiting += 1
  await with_lock(lock => {
    @waiting -= 1
    catch_up()
    work(lock)
  })
}

// A tab catches up when it hears of another's save. One that was asleep may not have heard, so each
// change does this too.
pub fn catch_up() {
  @saved.read_again()
  if stored_text() != @text_left { @history.clear() }
}

live other_tabs = storage.watch("journal", on.outside_change: catch_up())

fn change(lock: Lock, make_change: pure fn(edit Journal)) {
  before = save(lock, make_change)
  if before != @own { @history.record(before) }
}

pub action undo_change() {
  queue if running

  await while_locked(lock => {
    var earlier = copy @own
    if @history.undo(edit earlier) { _ = save(lock, it => it = copy earlier) }
  })
}

// Returns the journal as it was. Unlike the slot's `set`, its `change` won't write an unsaved
// journal over one that another tab has saved since.
fn save(_lock: Lock, make_change: pure fn(edit Journal)) -> Journal {
  before = @saved.change(it => {
    it.join_spellings()
    was = copy it
    make_change(edit it)
    was
  })

  @text_left = stored_text()
  before
}

fn stored_text() -> Text? { Storage.get(:unsent, "journal") }

task guard_unsaved_journal {
  run while (@is_unsaved and not @is_sample) or @waiting > 0

  await router.ask_before_leaving("Leave without saving your journal?")
}
