import json
import random
import test_tabs { BrowserTab, css }
import ./driving {
  downloaded, drop, from_menu, latest_message, open_page, save_in_another_tab, seasons, totals,
}
import ./helpers { day, journal_of }
import ./journal { Journal }

with test_tabs

test "both shapes in the help mean what it says, and download the same" {
  tab = open_page()
  drop(
    tab,
    each(
      "Date,Rufous,Anna's\n2024-03-01,2,1\n2024-03-02,0,0\n2024-03-03,,",
      "Date,Species,Count\n2024-03-01,Rufous,2\n2024-03-01,Anna's,1\n2024-03-02,,0",
    ),
  )
  expect tab.is_visible("Read 2 days.")
  expect tab.is_visible("Mar 2, 2024: saw none") and tab.is_visible("Mar 3, 2024: didn't watch")
  expect downloaded(tab)
    == "\u{feff}Date,Species,Count\r\n2024-03-01,Rufous,2\r\n2024-03-01,Anna's,1\r\n2024-03-02,,0\r\n"
}

test "opening a file twice counts no bird twice" {
  tab = open_page()
  for _ in 0..2 { drop(tab, "Date,Wren\n2024-03-01,2") }
  expect latest_message(tab) == "Read 1 day."
  expect seasons(tab) == ["Wren | Mar 1 | 2 of 2 sightings | 1 day"]
  tab.click("Undo")
  expect seasons(tab).size == 6
}

fn open_a_file_for_each_species() -> BrowserTab {
  tab = open_page()
  tab.type("Share of sightings", "100")
  drop(tab, "Date,Rufous\n2024-03-01,2\n2024-03-02,3")
  drop(tab, "Date,Anna's\n2024-03-01,1\n2024-03-02,4")
  tab
}

test "a second species' file keeps the first's counts for the same days" {
  tab = open_a_file_for_each_species()
  expect totals(tab) == ["Anna's: 5 of 5 sightings", "Rufous: 5 of 5 sightings"]
  expect latest_message(tab) == "Read 2 days."
}

test "a file's zero replaces a count, but a blank or a zero with no species doesn't" {
  tab = open_a_file_for_each_species()
  corrected: List<Text> = ["Anna's: 5 of 5 sightings", "Rufous: 3 of 3 sightings"]
  drop(tab, "Date,Rufous,Anna's\n2024-03-01,0,\n2024-03-02,3,")
  expect totals(tab) == corrected
  expect latest_message(tab) == "Read 2 days, changing 1 count that you had."
  tab.click("Rufous")
  expect tab.is_visible("Mar 1, 2024: saw none")

  drop(tab, "Date,Species,Count\n2024-03-02,,0\n2024-03-03,,0")
  expect latest_message(tab) == "Read 2 days."
  expect totals(tab) == corrected and tab.is_visible("Mar 3, 2024: saw none")

  for _ in 0..2 { tab.click("Undo") }
  expect totals(tab) == ["Anna's: 5 of 5 sightings", "Rufous: 5 of 5 sightings"]
}

test "a file is laid over what another tab has saved, even if this one hasn't heard" {
  tab = open_page()
  theirs = journal_of([("2024-03-01", "Wren", 2), ("2024-03-01", "Jay", 7)])
  save_in_another_tab(tab, theirs, is_heard: each(true, false))
  drop(tab, "Date,WREN\n2024-03-01,3")
  expect totals(tab) == ["Jay: 7 of 7 sightings", "Wren: 3 of 3 sightings"]
  expect latest_message(tab) == "Read 1 day, changing 1 count that you had."
}

const birds = ["Wren", "Junco", "Jay"]

// A row of a made-up file has a cell for each of the birds, which may be blank.
data Row { date: Text, cells: List<Int?> }

fn draw_row(edit rng: random.Rng) -> Row {
  var cells = List<Int?>()
  for _ in birds {
    cells.push(if rng.chance(0.5) { rng.below(3) } else { none })
  }

  Row { date: "2024-03-0{rng.between(1, 5)}", cells }
}

fn written(cell: Int?) -> Text { cell.map(count => "{count}") else "" }

fn with_a_column_for_each(rows: [Row]) -> Text {
  "Date,{birds.join(",")}"
    + rows.map(it => "\n{it.date},{it.cells.map(written).join(",")}").join("")
}

fn with_a_row_for_each(rows: [Row]) -> Text {
  var text = "Date,Species,Count"
  for row in rows {
    if row.cells.any(it => it is not none) { text.add("\n{row.date},,0") }
    for column, cell in row.cells {
      if cell is some(count) { text.add("\n{row.date},{birds[column]},{count}") }
    }
  }

  text
}

test "any file changes just the counts that it gives, and says how many she had" {
  set_time_limit(120s)
  tab = open_page()
  var rng = random.new(1), model = Map<(Text, Text), Int>()
  for _ in 0..40 {
    var rows = List<Row>(), given = Map<(Text, Text), Int>()
    for _ in 0..rng.between(1, 4) { rows.push(draw_row(edit rng)) }
    for row in rows {
      for column, cell in row.cells {
        if cell is some(count) { given.get_or_insert((row.date, birds[column]), 0) += count }
      }
    }

    if given.is_empty() { continue }
    drop(
      tab,
      if rng.chance(0.5) { with_a_column_for_each(rows) } else { with_a_row_for_each(rows) },
    )
    changed = model.count((key, had) => had > 0 and (given.get(key) else had) != had)
    for key, count in given { model[key] = count }

    var expected = Journal {}
    for key, count in model {
      edit counts = expected.days.get_or_insert(day(key.0), Map())
      if count > 0 { counts[key.1] = count }
    }

    expect json.try_decode<Journal>(tab.stored(:unsent, "journal") else "") == expected
    days = Set.of(given.keys().map(key => key.0)).size.with_noun("day", "days")
    expect latest_message(tab) == match changed {
      0 => "Read {days}."
      1 => "Read {days}, changing 1 count that you had."
      else => "Read {days}, changing {changed} counts that you had."
    }
  }
}

fn refusals(tab: BrowserTab) -> List<Text> { tab.texts(css(".alert p")) }

test "a file with one bad line changes nothing, and says which" {
  tab = open_page()
  drop(tab, "Date,Wren\n2024-03-01,2\n3/2/24,1")
  expect refusals(tab)
    == ["Nothing was taken from birds.csv. On line 3, “3/2/24” isn't a date such as 2024-03-01."]
  expect seasons(tab).size == 6
  drop(tab, "Date,Wren\n2024-03-01,2")
  expect tab.count(css(".alert")) == 0
}

test "a refused file's example is in sight, though it's at the end of the help" {
  tab = open_page()
  drop(tab, "Date,Wren\nsoon,1")
  tab.click("See an example")
  (dialog, shapes) = (tab.bounding_box(css(".help")), tab.bounding_box(css(".shapes")))
  expect shapes.y + shapes.height <= dialog.y + dialog.height
}

const a_csv = "Date,Wren\n2024-03-01,2"

test "of three files opened at once, just the bad one is refused, and Undo takes back one file" {
  tab = open_page()
  tab.add_file("a.csv", "text/csv", a_csv)
  tab.add_file("b.csv", "text/csv", "Date,Wren\n2024-03-02,lots")
  tab.add_file("c.csv", "text/csv", "Date,Jay\n2024-03-03,1")
  tab.drop_files(css("h1"), ["a.csv", "b.csv", "c.csv"])
  expect tab.has_text(css(".whose"), "with 2 days watched")
  expect totals(tab) == ["Jay: 1 of 1 sighting", "Wren: 2 of 2 sightings"]
  expect refusals(tab)
    == ["Nothing was taken from b.csv. On line 2, “lots” isn't a count from 0 to 1,000,000."]
  tab.click(css(".refusals button", text: "Dismiss"))
  expect refusals(tab) == []
  tab.click("Undo")
  expect tab.has_text(css(".whose"), "with 1 day watched")
  expect totals(tab) == ["Wren: 2 of 2 sightings"]
}

test "a file in Latin-1 is refused, and the same in UTF-8 opens, even with tabs for commas" {
  tab = open_page()
  sample = seasons(tab)
  drop(tab, concat(["Date,", [0xc9], "meu\n2024-03-01,2"]), name: "old.csv")
  expect refusals(tab) == ["Nothing was taken from old.csv. Save it as CSV in UTF-8 first."]
  expect seasons(tab) == sample and tab.has_text(css(".whose"), "This is a made-up yard")
  drop(tab, "Date\tÉmeu\n2024-03-01\t2", name: "old.csv")
  expect refusals(tab) == [] and seasons(tab) == ["Émeu | Mar 1 | 2 of 2 sightings | 1 day"]
}

test "a download's name says whether it's the sample or her own journal" {
  tab = open_page()
  from_menu(tab, "Download as CSV")
  drop(tab, a_csv, name: "a.csv")
  from_menu(tab, "Download as CSV")
  expect tab.downloads().map(it => it.name) == ["sample-journal.csv", "bird-journal.csv"]
}
