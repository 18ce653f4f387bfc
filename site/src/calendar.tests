import ./helpers { day }

test "March 1 has the same slot in leap years and common ones" {
  expect slot_of(day(each("2023-03-01", "2024-03-01", "1900-03-01", "2000-03-01"))) == 60
}

test "February 29 is a date only in a leap year" {
  expect date_at(new_year(2024) + 59) == day("2024-02-29")
  expect date_at(new_year(each(2023, 1900)) + 59) is none
}

test "New Year's Day comes right after December 31" {
  expect place_of(day("2024-01-01")) == place_of(day("2023-12-31")) + 1
}

test "a run goes round the end of the year" {
  run = Run { first: 364, length: 4 }
  expect run.name() == "Dec 30 – Jan 2" and run.crosses_new_year()
  expect run.has(each(364, 365, 0, 1))
  expect not run.has(each(363, 2))
  expect not Run { first: 364, length: 2 }.crosses_new_year()
}

expect Run { first: 59, length: 1 }.name() == "Feb 29"
expect date_name(day("2023-12-31")) == "Dec 31, 2023"
