import random
import test_tabs { css }
import time { Date }
import ./driving { drop, open_journal, save_in_another_tab, stored_journal }
import ./helpers { day, journal_of, see }

with test_tabs

type Step = open_file | press_undo | fill_or_empty_storage | hear_their_save | miss_their_save

// This tab's own steps come up more often, so that it has something to undo.
const steps: List<Step> = Step.all + [:open_file, :press_undo]

test "no file or Undo loses another tab's day, and Undo reaches back just to that tab's last save" {
  set_time_limit(120s)
  var rng = random.new(each(1..=8))
  tab = open_journal(journal_of([("2024-01-01", "Wren", 1)]))
  var theirs = List<Date>(), undoable = 0, is_full = false, has_missed = false
  for date in day("2024-03-01").through(day("2024-03-20")) {
    match steps[rng.below(steps.size)] {
      :open_file => {
        drop(tab, "Date,Wren\n{date},1")
        undoable += 1
        has_missed = false
      }
      :press_undo => if tab.is_visible("Undo") {
        before = tab.texts(css(".held"))
        tab.click("Undo")
        if undoable > 0 {
          expect tab.texts(css(".held")) != before
          undoable -= 1
        }

        has_missed = false
      }
      :fill_or_empty_storage => {
        is_full = not is_full
        tab.set_storage_full(is_full)
      }
      step => {
        var journal = stored_journal(tab)
        see(edit journal, "Jay", [("{date}", "{date}")], count: 9)
        has_missed = step == :miss_their_save
        save_in_another_tab(tab, journal, is_heard: not has_missed)
        theirs.push(date)
        undoable = 0
      }
    }

    kept = stored_journal(tab)
    expect theirs.filter(it => kept.days.get(it)?.get("Jay") != 9) == []
    expect has_missed or tab.is_visible("Undo") == (undoable > 0)
  }
}
