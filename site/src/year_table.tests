import test_tabs { BrowserTab, css, wait }
import ./driving {
  is_all_readable, noon_on, open_arrivals, open_journal, open_page, seasons, this_year,
}
import ./helpers { junco_yard, miss, rufous_yard, see, watched_daily }

with test_tabs

test "every word of the table fits a phone" {
  set_time_limit(120s)
  tab = open_page()
  width = each(360, 320)
  tab.resize(width, 740, pixel_ratio: 2.0)
  tab.click("Rings")
  wait(1s)
  expect tab.texts(css(".year-table tbody tr")).last() == "2019–20 Jan 1 – Feb 8 too little watched"
  expect is_all_readable(tab, ".year-table", width)
}

fn usual_dates(tab: BrowserTab) -> List<Text> { tab.texts(css(".year-table .usual p")) }

fn rows(tab: BrowserTab) -> List<Text> {
  tab.texts(css(".year-table tbody tr > *")).chunks(3).map(row => row.join(" | "))
}

test "Arrivals has each past year's first and last, whatever the slider says"
    with Clock = noon_on("2024-04-10") {
  tab = open_journal(rufous_yard("2024-04-10"))
  tab.type("Share of sightings", each("50", "100"))
  tab.click("Arrivals")
  expect this_year(tab) == ["Rufous: Due Apr 15"]
  expect usual_dates(tab) == ["Usually first Apr 15", "Usually last Sep 25"]
  expect rows(tab) == [
    "2023 | Apr 20, 5 days late | Sep 25",
    "2022 | Apr 15, on time | Sep 30",
    "2021 | Apr 10, 5 days early | Sep 20",
  ]
}

test "logging the year's first bird adds its row" with Clock = noon_on("2024-04-25") {
  set_time_limit(120s)
  (away, first) = each(
    (none, "Apr 25, 10 days late"),
    (some(("2024-03-20", "2024-04-10")), "Apr 25, 10 days late"),
    (some(("2024-04-04", "2024-04-11")), "by Apr 25"),
  )
  var journal = rufous_yard("2024-04-24")
  if away is some((from, to)) { miss(edit journal, from, to) }
  tab = open_arrivals(journal)
  tab.click("Log a day")
  tab.type(css("dialog .line input"), "1")
  tab.click("Save")
  expect this_year(tab) == ["Rufous: Came {first}"]
  expect usual_dates(tab) == ["Usually first Apr 15", "Usually last Sep 25"]
  expect rows(tab).size == 4 and rows(tab)[0] == "2024 | {first} | Apr 25 so far"
}

test "a winter bird's unsure ends say so" with Clock = noon_on("2024-01-03") {
  tab = open_arrivals(junco_yard())
  expect this_year(tab) == ["Junco: 19 days overdue"]
  expect usual_dates(tab) == ["Usually first Dec 15", "Usually last Mar 15"]
  expect rows(tab) == [
    "2022–23 | Dec 21, 6 days late | Mar 1 or later",
    "2021–22 | Dec 10, 5 days early | Mar 20",
    "2020–21 | by Jan 2 | Mar 10",
  ]
}

test "a past year without the bird has the words of Rings, or no row if Rings has none" {
  var journal = watched_daily("2021-01-01", "2024-12-31")
  see(edit journal, "Wren", [("2021-06-01", "2021-06-30")])
  miss(edit journal, "2022-05-01", "2023-06-20")
  tab = open_arrivals(journal)
  expect rows(tab)
    == ["2024 | not seen | –", "2023 | too little watched | –", "2021 | Jun 1, on time | Jun 30"]
}

test "a first year has no usual dates" with Clock = noon_on("2021-12-31") {
  var journal = watched_daily("2021-01-01", "2021-12-31")
  see(edit journal, "Wren", [("2021-03-01", "2021-12-25")])
  tab = open_arrivals(journal)
  expect rows(tab) == ["2021 | Mar 1 | Dec 25 so far"] and usual_dates(tab) == []
}

test "a year-round bird has no table, but keeps its season elsewhere"
    with Clock = noon_on("2021-12-31") {
  var journal = watched_daily("2021-01-01", "2021-12-31")
  see(edit journal, "Wren", [("2021-03-01", "2021-12-26")])
  tab = open_arrivals(journal)
  expect this_year(tab) == ["Wren: Here all year"] and tab.count(css(".year-table")) == 0
  tab.click(each("Spiral", "Rings"))
  expect seasons(tab) == ["Wren | Mar 1 – Oct 27 | 241 of 301 sightings | 241 days"]
}

test "the longest words of the firsts and lasts fit a phone" {
  set_time_limit(120s)
  var journal = junco_yard()
  see(edit journal, "Junco", [("2023-08-28", "2023-08-28"), ("2023-12-20", "2024-05-20")])
  tab = open_arrivals(journal)
  width = each(360, 320)
  tab.resize(width, 740, pixel_ratio: 2.0)
  wait(1s)
  expect rows(tab)[0] == "2023–24 | Aug 28, 104 days early | May 20 or later"
  expect is_all_readable(tab, ".year-table", width)
}

test "Opened sorts the years of Rings both ways, and one without the bird stays last" {
  var journal = watched_daily("2021-01-01", "2024-12-31")
  see(edit journal, "Wren", ["2021-04-20", "2022-04-10", "2024-04-15"].map(it => (it, it)))
  tab = open_journal(journal)
  tab.click("Rings")
  expect rows(tab) == [
    "2024 | Apr 15 | on time",
    "2023 | – | not seen",
    "2022 | Apr 10 | 5 days early",
    "2021 | Apr 20 | 5 days late",
  ]
  for years in ["2022 2024 2021 2023", "2021 2024 2022 2023"] {
    tab.click(css("th button", showing: "Opened"))
    expect tab.texts(css(".year-table tbody tr > :first-child")).join(" ") == years
  }
}

// This is one of README.md's known limits.
test "a year that she began watching in mid-season reads late in Rings, but unsure in Arrivals" {
  var journal = watched_daily("2022-01-01", "2024-12-31")
  for year in 2022..=2024 {
    see(edit journal, "Wren", [("{year}-03-01", "{year}-04-10")], count: 10)
    see(edit journal, "Wren", [("{year}-03-11", "{year}-03-31")], count: 1)
  }

  miss(edit journal, "2022-01-01", "2022-03-10")
  tab = open_journal(journal)
  tab.click("Rings")
  expect rows(tab) == [
    "2024 | Mar 1 – Apr 6 | on time",
    "2023 | Mar 1 – Apr 6 | on time",
    "2022 | Apr 1 – Apr 10 | 31 days late",
  ]
  tab.click("Arrivals")
  expect rows(tab).last() == "2022 | by Mar 11 | Apr 10"
}
