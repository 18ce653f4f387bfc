// Undo, and what happens when a save fails or what was saved can't be read.
import random
import test_tabs { css, role }
import time { Date }
import ./driving {
  close_up, downloaded, drop, from_menu, open_journal, open_page, open_wrens, save_in_another_tab,
  seasons, stored_journal, totals,
}
import ./helpers { day, journal_of, see }

with test_tabs

test "Undo takes back the last twenty changes" {
  set_time_limit(120s)
  tab = open_wrens()
  for count in 2..=22 {
    tab.click("Edit this day")
    tab.type(role(:field, "Wren"), "{count}")
    tab.click("Save")
  }

  for _ in 0..20 { tab.click("Undo") }
  expect close_up(tab) == ["May 3, 2026", "2 Wren"] and not tab.is_visible("Undo")
}

test "erasing asks first, brings the sample back, and can be undone" {
  tab = open_wrens()
  for (answer, species) in [("Cancel", 1), ("Erase", 6)] {
    from_menu(tab, "Erase my journal")
    tab.click(answer)
    expect seasons(tab).size == species
  }

  tab.click("Undo")
  expect seasons(tab) == ["Wren | May 1 – May 3 | 4 of 4 sightings | 3 days"]
}

test "while the browser can't save, logging a day keeps those logged before it" {
  tab = open_wrens()
  tab.set_storage_full(true)
  for date in ["2026-05-04", "2026-05-05"] {
    tab.click("Log a day")
    tab.type("Date", date)
    tab.click("Save")
  }

  expect tab.is_visible("May 4, 2026: saw none") and tab.is_visible("May 5, 2026: saw none")
}

test "a journal that can't be saved says so, and can still be undone and downloaded" {
  tab = open_page()
  tab.set_storage_full(true)
  for date in ["2024-03-01", "2024-03-02", "2024-03-03"] { drop(tab, "Date,Wren\n{date},2") }
  tab.click("Undo")
  expect tab.has_text(css(".whose"), "couldn't save your journal")
  expect downloaded(tab).ends_with("2024-03-01,Wren,2\r\n2024-03-02,Wren,2\r\n")
}

test "after a failed save, Undo ends when another tab saves, and the journal can be downloaded" {
  first = open_page()
  drop(first, "Date,Wren,House Sparrow\n2024-03-01,3,1")
  second = open_page()
  first.set_storage_full(true)
  drop(first, "Date,Warbler\n2023-05-01,1")
  first.set_storage_full(false)
  expect first.is_visible("Undo")
  drop(second, "Date,Wren\n2024-03-02,9")
  expect not first.is_visible("Undo")
  expect first.has_text(css(".whose"), "couldn't save your journal")
  expect downloaded(first).contains("2023-05-01,Warbler,1")
  first.reload()
  expect totals(first) == ["House Sparrow: 1 of 1 sighting", "Wren: 12 of 12 sightings"]
}

test "the browser asks before a journal that couldn't be saved is left" {
  tab = open_page()
  tab.set_storage_full(true)
  tab.click("Log a day")
  tab.click("Save")
  tab.reload()
  expect tab.browser_messages() == ["Leave site?"]
}

test "a damaged journal isn't passed off as an empty one" {
  tab = open_page()
  tab.store(:unsent, "journal", "oops")
  tab.reload()
  expect tab.is_visible("The journal saved in this browser couldn't be read.")
}

type Step = open_file | press_undo | fill_or_empty_storage | hear_their_save | miss_their_save

// This tab's own steps come up more often, so that it has something to undo.
const steps: List<Step> = Step.all + [:open_file, :press_undo]

test "no file or Undo loses another tab's day, and Undo reaches back just to that tab's last save" {
  set_time_limit(120s)
  var rng = random.new(each(1..=8))
  tab = open_journal(journal_of([("2024-01-01", "Wren", 1)]))
  var theirs = List<Date>(), undoable = 0, is_full = false, has_missed = false
  for date in day("2024-03-01").through(day("2024-03-20")) {
    match steps[rng.below(steps.size)] {
      :open_file => {
        drop(tab, "Date,Wren\n{date},1")
        undoable += 1
        has_missed = false
      }
      :press_undo => if tab.is_visible("Undo") {
        before = tab.texts(css(".held"))
        tab.click("Undo")
        if undoable > 0 {
          expect tab.texts(css(".held")) != before
          undoable -= 1
        }

        has_missed = false
      }
      :fill_or_empty_storage => {
        is_full = not is_full
        tab.set_storage_full(is_full)
      }
      step => {
        var journal = stored_journal(tab)
        see(edit journal, "Jay", [("{date}", "{date}")], count: 9)
        has_missed = step == :miss_their_save
        save_in_another_tab(tab, journal, is_heard: not has_missed)
        theirs.push(date)
        undoable = 0
      }
    }

    kept = stored_journal(tab)
    expect theirs.filter(it => kept.days.get(it)?.get("Jay") != 9) == []
    expect has_missed or tab.is_visible("Undo") == (undoable > 0)
  }
}
