// Reads and writes a journal as CSV. A file is taken whole or not at all.
import csv
import time { Date }
import ./date_limits { date_problem }
import ./journal { Count, Counts, Journal }
import ./species_names { Spellings }

pub data BadFile { message: Text }

// Where a row keeps its species and counts.
type Shape = row_for_each(species: Int, count: Int) | column_for_each(List<(Int, Text)>)

const species_headings = ["Species", "Common name", "Bird"]
const count_headings = ["Count", "Number"]
const ignored_headings = ["Date", "Note", "Notes", "Comment", "Comments", "Total", "Weather"]
const blanks = ["", "-", "na", "n/a"]

// `known` has the spellings that the journal already uses. The result lists a species' zeros
// too, since a zero replaces her count and a blank doesn't.
pub fn read_journal(text: Str, known: [Text], today: Date) -> Journal {
  separator = csv.guess_separator(text)
  repaired = csv.repair(text, separator, csv.Leniency { quotes: :allow_bare })
  var rows = csv.reader(repaired, separator)
  var journal = Journal {}, spellings = Spellings(known)
  header = next_row(edit rows) else fail BadFile { message: "It's empty." }
  date_column = only_column(header, ["Date"])
  shape = shape_of(header)
  while next_row(edit rows) is some(row) {
    {
      if row.size > header.size {
        fail BadFile { message: "it has more cells than the first row." }
      }

      date = read_date(cell(row, date_column))
      for (species, written) in shape.entries(row) {
        count = read_count(written) else continue
        if date_problem(date, today) is some(reason) {
          fail BadFile { message: "{date} {reason}." }
        }

        add(edit journal.days.get_or_insert(date, Counts()), spellings.spell(species), count)
      }
    } catch problem {
      fail BadFile { message: "On line {rows.line}, {problem.message}" }
    }
  }

  if journal.days.is_empty() { fail BadFile { message: "It has no counts." } }
  journal
}

// Trims each cell, and skips rows that have nothing in them.
fn next_row(edit rows: csv.Reader) -> List<Text>? {
  loop {
    has_row = rows.next() catch problem {
      fail BadFile { message: "Line {problem.line} isn't valid CSV." }
    }

    if not has_row { return none }
    if rows.row.any(it => not it.is_blank()) {
      return rows.row.map(it => csv.unescape_formula(it.trim()))
    }
  }
}

fn is_one_of(names: [Str], heading: Str) -> Bool {
  names.any(name => name.equals_no_case_ascii(heading))
}

// Taking the wrong one of two columns would give wrong figures that look right.
fn only_column(header: [Text], names: [Str]) -> Int {
  if header.count(heading => is_one_of(names, heading)) > 1 {
    fail BadFile { message: "Its first row has more than one column called {names.join(" or ")}." }
  }

  header.find_where(heading => is_one_of(names, heading))
    else fail BadFile { message: "Its first row needs a column called {names[0]}." }
}

fn shape_of(header: [Text]) -> Shape {
  if header.find_where(heading => is_one_of(species_headings, heading)) is some(species) {
    return :row_for_each(species, only_column(header, count_headings))
  }

  var columns = List<(Int, Text)>()
  for column, heading in header {
    is_row_number = column == 0 and heading.is_empty()
    if not is_row_number and not is_one_of(ignored_headings, heading) {
      columns.push((column, heading))
    }
  }

  :column_for_each(columns)
}

// Each species in a row, with its count as it's written.
fn Shape.entries(self, row: [Text]) -> List<(Text, Text)> {
  match self {
    :row_for_each(species, count) => [(cell(row, species), cell(row, count))]
    :column_for_each(columns) => {
      // A column with no heading may hold notes, but a count there mustn't be passed over.
      cells = columns.map(((column, species)) => (species, cell(row, column)))
      cells.filter(((species, written)) => not species.is_empty() or has_birds(written))
    }
  }
}

fn has_birds(written: Str) -> Bool {
  count = read_count(written) catch _ { return false }
  (count else 0) > 0
}

// A spreadsheet may leave off the blank cells at the end of a row.
fn cell(row: [Text], column: Int) -> Text { row.get(column) else "" }

fn read_date(written: Str) -> Date {
  Date.parse(written)
    else fail BadFile { message: "“{written.first_chars(30)}” isn't a date such as 2024-03-01." }
}

// A blank is no count at all, so it never makes its day a watched one. Birders write X for a
// species that was there but wasn't counted.
fn read_count(written: Str) -> Count? {
  if blanks.has(written.lower_ascii()) { return none }
  if written is "X" | "x" { return 1 }
  if written.to_int() is some(number) and Count.of(number) is some(count) { return count }
  fail BadFile { message: "“{written.first_chars(30)}” isn't a count from 0 to 1,000,000." }
}

// Several rows for one species on one day add up.
fn add(edit counts: Counts, species: Str, count: Count) {
  if species.is_empty() and count == 0 { return }
  if species.is_empty() { fail BadFile { message: "a count has no species." } }
  counts[species] = Count.of((counts.get(species) else 0) + count)
    else fail BadFile { message: "the day's count comes to over 1,000,000." }
}

// A watched day with no birds gets a row with a zero, and an unwatched day gets no row.
pub fn write_journal(journal: Journal) -> Text {
  var out = csv.Writer.for_people(',')
  out.write_row(["Date", "Species", "Count"])
  for date in journal.days.keys().sorted() {
    counts = journal.days.get(date) else panic("the date is one of its keys")
    if counts.is_empty() { out.write_row(["{date}", "", "0"]) }
    for species, count in counts { out.write_row(["{date}", species, "{count}"]) }
  }

  // Without this mark, Excel garbles accents.
  "\u{feff}{out.take_text()}"
}
