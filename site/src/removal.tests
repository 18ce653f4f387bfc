import json
import test_tabs { BrowserTab, css, role }
import ./driving {
  downloaded, drop, from_menu, is_all_readable, listed, noon_on, open_file, open_journal, open_page,
  remove_species, save_in_another_tab, seasons, stored_journal,
}
import ./helpers { big_day, day, journal_of, see }
import ./journal { Journal }

with test_tabs, Clock = noon_on("2024-04-10")

fn march() -> Journal {
  var journal = Journal {}
  see(edit journal, "Rufous", [("2024-03-01", "2024-03-31")], count: 2)
  see(edit journal, "House Sparrow", [("2024-03-01", "2024-03-31")], count: 5)
  see(edit journal, "Starling", [("2024-03-01", "2024-03-10")])
  journal
}

const rufous = "Rufous | Mar 1 – Mar 25 | 50 of 62 sightings | 25 days"
const sparrow = "House Sparrow | Mar 1 – Mar 25 | 125 of 155 sightings | 25 days"
const starling = "Starling | Mar 1 – Mar 8 | 8 of 10 sightings | 8 days"

const april =
  "Date,Species,Count\n2024-04-01,Rufous,3\n2024-04-01,HOUSE SPARROW,9\n2024-04-02,Rufous,1"

fn allow_again(tab: BrowserTab, name: Str) {
  from_menu(tab, "Remove a species")
  tab.click("Allow again: {name}")
  tab.click("Close")
}

fn without_sparrow() -> BrowserTab {
  tab = open_journal(march())
  remove_species(tab, "House Sparrow")
  tab
}

test "nothing can be removed from the sample" {
  tab = open_page()
  tab.click("More")
  expect tab.is_disabled("Remove a species")
}

test "removing asks first, and cancelling changes nothing" {
  tab = open_journal(march())
  from_menu(tab, "Remove a species")
  tab.click("Remove House Sparrow")
  expect tab.is_visible("Remove House Sparrow?")
    and tab.is_visible("Its counts on 31 days will go.")
  tab.click("Cancel")
  tab.click("Close")
  expect stored_journal(tab) == march() and not tab.is_visible("Undo")
  expect listed(tab) == "House Sparrow, Rufous, Starling |"
}

test "a removed bird leaves the seasons, This year, the form and the download" {
  set_time_limit(120s)
  tab = without_sparrow()
  if each(false, true) { tab.reload() }
  expect seasons(tab) == [starling, rufous]
  expect listed(tab) == "Rufous, Starling | House Sparrow"
  expect downloaded(tab).lines().size == 1 + 41
  tab.click("Arrivals")
  expect tab.texts(css(".outlook .name")) == ["Rufous", "Starling"]
  tab.click("Log a day")
  expect tab.texts(css(".line span")) == ["Rufous", "Starling"]
}

test "Allow again restores no counts, and Undo takes it back" {
  set_time_limit(120s)
  tab = without_sparrow()
  allow_again(tab, "House Sparrow")
  expect seasons(tab) == [starling, rufous] and listed(tab) == "Rufous, Starling |"
  tab.click("Undo")
  expect listed(tab) == "Rufous, Starling | House Sparrow"
}

test "Undo gives back the bird's counts, and takes it off the list" {
  set_time_limit(120s)
  tab = without_sparrow()
  tab.click("Undo")
  expect seasons(tab) == [starling, sparrow, rufous] and stored_journal(tab) == march()
  expect listed(tab) == "House Sparrow, Rufous, Starling |"
  expect open_file(tab, april) == "Read 2 days."
  expect seasons(tab)
    .any(row => row.starts_with("House Sparrow") and row.contains(" of 164 sightings"))
}

test "logging a bird by hand allows it again, and erasing clears the list" {
  set_time_limit(120s)
  tab = without_sparrow()
  tab.click("Log a day")
  tab.type(css(".line:first-child input"), "1")
  tab.click("Add a species")
  tab.type("Species 3", "House Sparrow")
  tab.type("Count 3", "2")
  tab.click("Save")
  expect seasons(tab).has("House Sparrow | Apr 10 | 2 of 2 sightings | 1 day")
  expect listed(tab) == "House Sparrow, Rufous, Starling |"
  tab.click("Undo")
  expect seasons(tab) == [starling, rufous] and listed(tab) == "Rufous, Starling | House Sparrow"

  from_menu(tab, "Erase my journal")
  tab.click("Erase")
  expect stored_journal(tab) == Journal {}
  tab.click("Undo")
  expect listed(tab) == "Rufous, Starling | House Sparrow"
}

test "a journal saved before there was a list opens, and its last bird leaves a zero" {
  tab = open_page()
  tab.store(:unsent, "journal", `{"days":{"2024-03-01":{"Wren":2}}}`)
  tab.reload()
  from_menu(tab, "Remove a species")
  tab.click("Remove Wren")
  expect tab.is_visible("Its counts on 1 day will go.")
  tab.click(css("button.danger"))
  expect tab.is_visible("Your journal has no birds.") and tab.is_focused(css(".lists"))
  tab.click("Close")
  expect tab.is_visible("Mar 1, 2024: saw none") and tab.is_visible("Mar 2, 2024: didn't watch")
}

test "both lists are alphabetical, whatever the case and accents" {
  set_time_limit(120s)
  tab = open_journal(journal_of(["Wren", "Émeu", "junco", "Auk"].map(it => ("2024-03-01", it, 1))))
  expect listed(tab) == "Auk, Émeu, junco, Wren |"
  for name in ["Wren", "junco", "Émeu"] { remove_species(tab, name) }
  expect listed(tab) == "Auk | Émeu, junco, Wren"
}

test "a removal is laid over what another tab saves, even if this one hasn't heard" {
  tab = open_journal(march())
  from_menu(tab, "Remove a species")
  var theirs = march()
  see(edit theirs, "House Sparrow", [("2024-04-01", "2024-04-01")])
  save_in_another_tab(tab, theirs, is_heard: false)
  tab.click("Remove House Sparrow")
  expect tab.is_visible("Its counts on 32 days will go.")
  see(edit theirs, "House Sparrow", [("2024-04-02", "2024-04-02")])
  see(edit theirs, "Jay", [("2024-04-02", "2024-04-02")])
  save_in_another_tab(tab, theirs, is_heard: each(true, false))
  tab.click(css("button.danger"))
  tab.click("Close")
  expect listed(tab) == "Jay, Rufous, Starling | House Sparrow"
  tab.click("Undo")
  expect stored_journal(tab) == theirs
}

test "after a reload, a file's counts of a removed bird are left out under any spelling" {
  set_time_limit(120s)
  tab = without_sparrow()
  tab.reload()
  expect open_file(tab, april) == "Read 2 days. Left out House Sparrow."
  expect seasons(tab) == [starling, "Rufous | Mar 7 – Apr 1 | 53 of 66 sightings | 26 days"]
  expect not downloaded(tab).lower_ascii().contains("sparrow")
}

test "the message names the removed birds that a file has seen, and a bad count of one refuses it" {
  set_time_limit(120s)
  tab = open_journal(march())
  for name in ["Starling", "House Sparrow"] { remove_species(tab, name) }
  (before, headed) = (stored_journal(tab), "Date,Starling,Rufous,House Sparrow\n")
  drop(tab, "{headed}2024-03-05,4,7,lots")
  expect tab.has_text(css(".refusals"), "On line 2, “lots” isn't a count")
  expect open_file(tab, "{headed}2024-03-05,0,2,") == "Read 1 day."
  expect stored_journal(tab) == before
  expect open_file(tab, "{headed}2024-03-05,4,7,6")
    == "Read 1 day, changing 1 count that you had. Left out House Sparrow, Starling."
  expect stored_journal(tab).days[day("2024-03-05")].into_list() == [("Rufous", 7)]
}

test "a file's day with only a removed bird was still watched" {
  tab = without_sparrow()
  expect open_file(tab, "Date,house  sparrow\n2024-04-02,X")
    == "Read 1 day. Left out House Sparrow."
  expect tab.is_visible("Apr 2, 2024: saw none") and tab.is_visible("Apr 1, 2024: didn't watch")
}

test "a file brings a bird in once it's allowed again, or the journal is erased" {
  set_time_limit(120s)
  tab = without_sparrow()
  if each(true, false) {
    allow_again(tab, "House Sparrow")
  } else {
    from_menu(tab, "Erase my journal")
    tab.click("Erase")
  }

  expect open_file(tab, april) == "Read 2 days."
  expect seasons(tab).has("HOUSE SPARROW | Apr 1 | 9 of 9 sightings | 1 day")
}

test "the list outlasts her last day, though the sample returns"
    with Clock = noon_on("2027-01-08") {
  set_time_limit(120s)
  tab = open_page()
  sample = seasons(tab)
  drop(tab, "Date,Wren,Starling\n2024-03-01,3,1")
  remove_species(tab, "Starling")
  tab.click("Edit this day")
  tab.click("I didn't watch")
  expect seasons(tab) == sample and tab.has_text(css(".whose"), "This is a made-up yard")
  expect open_file(tab, "Date,Wren,Starling\n2024-03-02,2,5") == "Read 1 day. Left out Starling."
  expect seasons(tab) == ["Wren | Mar 2 | 2 of 2 sightings | 1 day"]
}

test "a second tab drops the bird too, and keeps it out" {
  set_time_limit(120s)
  (first, second) = (open_journal(march()), open_page())
  expect seasons(second) == [starling, sparrow, rufous]
  remove_species(first, "House Sparrow")
  expect seasons(second) == [starling, rufous]
  expect open_file(second, april) == "Read 2 days. Left out House Sparrow."
  expect listed(first) == "Rufous, Starling | House Sparrow"
}

test "a tab that hasn't heard of a removal still keeps the bird out" {
  tab = open_journal(march())
  var theirs = march()
  theirs.remove("House Sparrow")
  save_in_another_tab(tab, theirs, is_heard: false)
  expect open_file(tab, april) == "Read 2 days. Left out House Sparrow."
  expect stored_journal(tab).species() == ["Rufous", "Starling"]
}

test "a form that's open in another tab drops the bird, unless she has typed its count" {
  set_time_limit(120s)
  (first, second) = (open_journal(march()), open_page())
  second.click("Edit this day")
  second.type(role(:field, "Starling"), "4")
  for name in ["House Sparrow", "Starling"] { remove_species(first, name) }
  expect second.texts(css(".line span")) == ["Rufous", "Starling"]
  second.click("Save")
  expect second.texts(css(".close-up p")) == ["4 Starling, 2 Rufous"]
  expect listed(first) == "Rufous, Starling | House Sparrow"
}

test "saving a form doesn't bring back a bird that was removed unheard" {
  tab = open_journal(march())
  tab.click("Edit this day")
  var theirs = march()
  theirs.remove("House Sparrow")
  save_in_another_tab(tab, theirs, is_heard: false)
  tab.click("Save")
  expect stored_journal(tab) == theirs
}

test "Undo goes back through a run of changes, and each time the journal is just as it was" {
  set_time_limit(240s)
  var journal = march()
  see(edit journal, "House  Sparrow", [("2024-03-30", "2024-04-02")], count: 7)
  tab = open_journal(journal)
  var saved = List<Text?>()
  for step in ["Starling", "file", "House Sparrow", "allow", "Rufous", "file"] {
    saved.push(tab.stored(:unsent, "journal"))
    match step {
      "file" => drop(tab, "Date,Rufous,Starling\n2024-04-01,3,6")
      "allow" => allow_again(tab, "Starling")
      else => remove_species(tab, step)
    }
  }

  expect listed(tab) == "Starling | House Sparrow, Rufous"

  // The two spellings joined as the journal opened, which Undo doesn't take back.
  journal.join_spellings()
  saved[0] = json.encode(journal)
  for text in reverse saved {
    tab.click("Undo")
    expect tab.stored(:unsent, "journal") == text
  }

  expect not tab.is_visible("Undo")
}

test "a long dialog needs no sideways scrolling, and keeps its place after a removal" {
  set_time_limit(120s)
  (width, height) = each((1280, 800), (360, 740))
  var journal = big_day()
  for name in ["W".repeat(60), "Z".repeat(60)] {
    see(edit journal, name, [("2024-03-05", "2024-03-05")])
  }

  tab = open_journal(journal)
  tab.resize(width, height)
  from_menu(tab, "Remove a species")
  expect tab.count(css(".kept li")) == 22 and is_all_readable(tab, ".removal", width)
  tab.click("Remove {"Z".repeat(60)}")
  expect not tab.overflows_horizontally(css("dialog"))
  top = tab.bounding_box(css(".lists")).y
  tab.click(css("button.danger"))
  expect top < 0.0 and tab.bounding_box(css(".lists")).y.is_near(top, 1.0)
  expect tab.count(css(".removed li")) == 1 and is_all_readable(tab, ".removal", width)
  expect not tab.overflows_horizontally(css("dialog"))
}
