import ./helpers { day, journal_of }

fn parse(text: Str) -> Journal { read_journal(text, ["Anna's"], day("2027-01-08")) }

fn days(text: Str) -> List<Text> {
  parse(text).days
    .map((date, counts) => "{date}:" + counts.map((name, count) => " {count} {name}").join(""))
}

test "with a column for each species, a blank row is unwatched and a zero is watched" {
  expect days(
    "Date,Wren,Junco,Notes\n2024-02-28,2,,windy\n2024-02-29,,NA,away\n2024-03-01,0\n,,,\n2027-12-31,,"
  ) == ["2024-02-28: 2 Wren", "2024-03-01: 0 Wren"]
}

test "with a row for each sighting, a day's rows add up under one spelling" {
  text = "ID;Common Name;Count;Date\r\nS1;ANNA’S;2;2024-01-05\r\nS2; anna's ;X;2024-01-05\r\nS3;Wren;;2024-01-06"
  expect days(text) == ["2024-01-05: 3 Anna's"]
}

test "a stray space inside a name doesn't make a second species" {
  expect days("Date,Species,Count\n2024-01-05,House Wren,1\n2024-01-05,House  Wren,2")
    == ["2024-01-05: 3 House Wren"]
}

test "a bad file is refused with its reason" {
  (text, message) = each(
    ("", "It's empty."),
    ("When,Wren\n2024-01-01,1", "Its first row needs a column called Date."),
    ("Date,Species,Seen\n2024-01-01,Wren,5", "Its first row needs a column called Count."),
    (
      "Number,Date,Species,Count\n41,2024-01-01,Wren,2",
      "Its first row has more than one column called Count or Number.",
    ),
    (
      "Date,Wren,Date,Wren\n2023-01-01,1,2024-01-01,3",
      "Its first row has more than one column called Date.",
    ),
    ("Date,Wren,\n2024-01-01,0,3", "On line 2, a count has no species."),
    ("Date,Wren\n2024-01-01,", "It has no counts."),
    ("Date,Wren\n\n2023-02-29,1", "On line 3, “2023-02-29” isn't a date such as 2024-03-01."),
    ("Date,Wren\n2204-01-01,1", "On line 2, 2204-01-01 hasn't come yet."),
    ("Date,Wren\n2024-01-01,-1", "On line 2, “-1” isn't a count from 0 to 1,000,000."),
    ("Date,Wren\n2024-01-01,1,200", "On line 2, it has more cells than the first row."),
    ("Date,Species,Count\n2024-01-01,,4", "On line 2, a count has no species."),
    ("Date,Wren,wren\n2024-01-01,1000000,1", "On line 2, the day's count comes to over 1,000,000."),
    ("Date,Wren\n2024-01-01,\"1", "Line 2 isn't valid CSV."),
  )
  expect (days(text).join("") catch problem { problem.message }) == message
}

table Column    | heading: Str | cell: Str {
  date          | "Date"       | "2024-01-01"
  second_date   | "date"       | "2025-01-01"
  species       | "Species"    | "Wren"
  count         | "Count"      | "1"
  number        | "Number"     | "2"
  jay           | "Jay"        | "4"
  unnamed_count | ""           | "8"
  unnamed_note  | ""           | "windy"
  total         | "Total"      | "16"
}

// Some programs begin each row with its number, under no heading.
fn with_columns(columns: [Column]) -> Journal? {
  header = columns.map(it => it.heading).join(",")
  row = columns.map(it => it.cell).join(",")
  parse(",{header}\n32,{row}") catch _ { return none }
}

test "the order of a file's columns never decides what it says" (others: List<Column>) {
  columns = [Column.date] + others
  expect with_columns(columns) == with_columns(columns.reversed())
}

test "with a column for each species, every bird is read or none is" (others: List<Column>) {
  columns = [Column.date, :jay] + others.filter(it => it is not :date | :second_date | :species)
  birds = with_columns(columns)?.days.values().sum(counts => counts.values().sum())
  written = columns.filter(it => it != :total).filter_map(it => it.cell.to_int()).sum()
  expect birds == if columns.has(:unnamed_count) { none } else { some(written) }
}

const awkward_names = [
  "Wren", "Hawk, Cooper's", "=1+1", "'Apapane", "Grèbe \"huppé\"", "a;b;c;d", "NA",
]

test "a journal that's written reads back the same" (rows: List<(u8, u8, u8)>) {
  var journal = journal_of([("2020-01-01", "Wren", 1)])
  for (offset, name, count) in rows {
    date = day("2023-12-01").plus_days(offset) else panic("that's within a year")
    edit counts = journal.days.get_or_insert(date, Counts())
    if count > 0 { counts[awkward_names[name % 7]] = count }
  }

  expect parse(write_journal(journal)) == journal
}

test "no text makes the reader panic" (text: Text) {
  _ = parse(each("", "Date,Wren\n2024-01-01,") + text) catch _ {}
}
