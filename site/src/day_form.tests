import random
import test_tabs { css, role }
import ./driving {
  close_up, drop, open_journal, open_page, open_wrens, save_in_another_tab, seasons, stored_journal,
}
import ./helpers { day, journal_of }
import ./journal { Count }

with test_tabs

test "the first day that's logged takes the sample's place, and outlasts a reload" {
  tab = open_page()
  tab.click("Log a day")
  tab.type("Species 1", " Wren ")
  tab.type("Count 1", "2")
  tab.click("Add a species")
  tab.type("Species 2", "Junco")
  tab.type("Count 2", "5")
  tab.click("Save")
  tab.reload()
  expect close_up(tab) == ["Mar 1, 2027", "5 Junco, 2 Wren"]
  expect seasons(tab)
    == ["Junco | Mar 1 | 5 of 5 sightings | 1 day", "Wren | Mar 1 | 2 of 2 sightings | 1 day"]
  expect tab.has_text(css(".whose"), "Your journal, with 1 day watched.")
}

test "a day can be made a zero or unwatched, and Undo takes back each" {
  tab = open_wrens()
  tab.click("Edit this day")
  expect tab.value(role(:field, "Wren")) == "1"
  tab.type(role(:field, "Wren"), "")
  tab.click("Save")
  expect close_up(tab) == ["May 3, 2026", "Watched, and saw no birds."]
  expect tab.is_visible("May 3, 2026: saw none")
  tab.click("Edit this day")
  tab.click("I didn't watch")
  expect close_up(tab) == ["May 3, 2026", "Didn't watch."]
  expect tab.is_visible("May 3, 2026: didn't watch")
  tab.click("Undo")
  tab.click("Undo")
  expect close_up(tab) == ["May 3, 2026", "1 Wren"] and not tab.is_visible("Undo")
}

test "a count follows the date until it has been typed" {
  tab = open_wrens()
  tab.click("Log a day")
  tab.type("Date", "2026-05-01")
  expect tab.value(role(:field, "Wren")) == "3"
  tab.type(role(:field, "Wren"), "8")
  tab.type("Date", "2026-05-02")
  tab.click("Save")
  expect tab.is_visible("May 1, 2026: saw 3") and tab.is_visible("May 2, 2026: saw 8")
}

test "putting the date right neither wipes that day's counts nor brings today's along" {
  tab = open_journal(journal_of([
    ("2027-02-01", "Crow", 1), ("2027-02-28", "Junco", 7), ("2027-03-01", "Wren", 3),
  ]))
  tab.click("Log a day")
  tab.type(role(:field, "Crow"), "2")
  tab.type("Date", "2027-02-28")
  tab.click("Save")
  expect close_up(tab) == ["Feb 28, 2027", "7 Junco, 2 Crow"]
}

test "Escape closes the form, and drops what was typed" {
  tab = open_page()
  drop(tab, "Date,Wren\n2024-03-01,2")
  tab.reload()
  tab.click("Edit this day")
  tab.type(role(:field, "Wren"), "9")
  expect tab.is_visible("Save")
  tab.press("escape")
  expect not tab.is_visible("Save") and not tab.is_visible("Undo")
  expect close_up(tab) == ["Mar 1, 2024", "2 Wren"]
  tab.click("Edit this day")
  expect tab.value(role(:field, "Wren")) == "2"
}

test "a mistake is explained, and saves nothing" {
  tab = open_wrens()
  tab.click("Edit this day")
  tab.click("Add a species")
  steps = [
    ("Count 2", "4", "Give each new species a name."),
    ("Species 2", "WREN", "Wren has two counts. Keep one."),
    ("Count 2", "", "Enter how many Wren you saw, or clear the name."),
    ("Date", "2027-03-02", "Mar 2, 2027 hasn't come yet."),
  ]
  for (field, typed, message) in steps {
    tab.type(field, typed)
    tab.click("Save")
    expect tab.texts(css("dialog .alert")) == [message]
  }

  tab.click("Cancel")
  expect close_up(tab) == ["May 3, 2026", "1 Wren"] and not tab.is_visible("Undo")
}

test "a count that isn't one is never saved as zero" {
  tab = open_wrens()
  tab.click("Edit this day")
  for typed in ["-1", "lots", "2.5"] {
    tab.type(role(:field, "Wren"), typed)
    tab.click("Save")
  }

  tab.click("Cancel")
  expect close_up(tab) == ["May 3, 2026", "1 Wren"]
}

test "a count that isn't one still isn't saved once the rest of the form has changed" {
  tab = open_wrens()
  tab.click("Edit this day")
  tab.type(role(:field, "Wren"), "lots")
  tab.type("Date", "2026-05-01")
  tab.click("Add a species")
  tab.click("Save")
  expect seasons(tab) == ["Wren | May 1 – May 3 | 4 of 4 sightings | 3 days"]
}

test "two tabs with forms open keep each other's days" {
  set_time_limit(120s)
  first = open_wrens()
  second = open_page()
  for (tab, date) in [(first, "2026-05-04"), (second, "2026-05-05")] {
    tab.click("Log a day")
    tab.type("Date", date)
  }

  first.click("Save")
  expect first.is_visible("Undo")
  second.click("Save")
  expect first.has_text(css(".whose"), "with 4 days") and not first.is_visible("Undo")
  second.click("Undo")
  expect first.is_visible("May 4, 2026: saw none") and first.is_visible("May 5, 2026: didn't watch")
}

test "two tabs with the same day open keep each other's counts" {
  set_time_limit(120s)
  first = open_wrens()
  second = open_page()
  for tab in [first, second] { tab.click("Edit this day") }
  second.click("Add a species")
  second.type("Species 2", "Junco")
  second.type("Count 2", "2")
  second.click("Save")
  first.type(role(:field, "Wren"), "4")
  first.click("Save")
  expect close_up(first) == ["May 3, 2026", "4 Wren, 2 Junco"]
}

test "a species that two tabs add at once keeps one spelling" {
  set_time_limit(120s)
  (first, second) = (open_page(), open_page())
  for (tab, date, name) in [(first, "2026-05-01", "Wren"), (second, "2026-05-02", "wren")] {
    tab.click("Log a day")
    tab.type("Date", date)
    tab.type("Species 1", name)
    tab.type("Count 1", "1")
  }

  for tab in [first, second] { tab.click("Save") }
  expect seasons(second) == ["Wren | May 1 – May 2 | 2 of 2 sightings | 2 days"]
}

test "saving changes just the counts that were typed, whatever happened while the form was open" {
  set_time_limit(240s)
  (names, dates) = (["Crow", "Junco", "Wren"], [day("2027-03-01"), day("2027-02-28")])
  tab = open_journal(journal_of(names.map(name => ("2027-01-01", name, 1))))
  var rng = random.new(1)
  for round in 0..12 {
    tab.click("Log a day")
    var journal = stored_journal(tab), date = dates[0], typed = Counts()
    var steps = ["count", "count", "date", "heard save", "unheard save"]
    rng.shuffle(edit steps)
    for step in steps {
      (name, count) = (names[rng.below(3)], Count(rng.below(4)))
      match step {
        "count" => {
          typed[name] = count
          tab.type(role(:field, name), "{count}")
        }
        "date" => {
          date = dates[round % 2]
          tab.type("Date", "{date}")
        }
        else => {
          species = if rng.chance(0.3) { "Gull {round % 3}" } else { "{name}" }
          journal.days.get_or_insert(dates[rng.below(2)], Counts())[species] = 10 + round
          save_in_another_tab(tab, journal, is_heard: step == "heard save")
        }
      }
    }

    tab.click("Save")
    edit counts = journal.days.get_or_insert(date, Counts())
    for name, count in typed { counts[name] = count }
    counts.retain((_, count) => count > 0)
    expect stored_journal(tab) == journal
  }
}

test "the browser asks before typed counts are left, and not once they're saved" {
  set_time_limit(120s)
  tab = open_wrens()
  for (is_typed, is_saved, times_asked) in [(false, false, 0), (true, true, 0), (true, false, 1)] {
    tab.click("Log a day")
    if is_typed { tab.type(role(:field, "Wren"), "{2 + times_asked}") }
    if is_saved { tab.click("Save") }
    tab.reload()
    expect tab.browser_messages().size == times_asked
  }
}
