import ./helpers { day }

test "a journal takes dates from 1900 until today" {
  today = day("2027-01-08")
  expect date_problem(day(each("1900-01-01", "2027-01-08")), today) is none
  expect date_problem(day("2027-01-09"), today) == "hasn't come yet"
  expect date_problem(day("1899-12-31"), today) == "is before 1900"
}
