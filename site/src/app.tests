import test_tabs { css, open_tab, wait }
import ./driving { drop, open_page, seasons }
import ./helpers { day }

with test_tabs

test "the first screen lists the sample's seasons, in the order of the year" {
  tab = open_tab("/")
  expect tab.texts(css(".season .name")).join(" ")
    == "Costa's Broad-billed Rivoli's Berylline Rufous Anna's"
  expect tab.count(css(".season"), showing: "across New Year") == 1
}

test "the page fits a phone" {
  tab = open_tab("/")
  tab.resize(360, 740)
  expect not tab.overflows_horizontally(css("html"))
}

test "thirty years of daily counts open, and outlast a reload" {
  set_time_limit(120s)
  var text = "Date,Species,Count\n"
  for index, date in day("1997-01-01").through(day("2026-12-31")) {
    for bird in 0..4 {
      text.add("{date},Warbler {date.month * 3 + bird},{1 + index % 7}\n")
    }
  }

  tab = open_page()
  drop(tab, text)
  tab.reload()
  expect tab.has_text(css(".whose"), "with 10,957 days watched") and seasons(tab).size == 8
  tab.click("Rings")
  tab.scroll_by(css(".year-table"), 0.0, 2000.0)
  wait(1s)
  expect tab.texts(css(".year-table tbody tr > :first-child")).has("1997")
}

test "clicking and typing at random breaks nothing" {
  set_time_limit(120s)
  open_page().run_random_steps(60)
}
