import test_tabs { css, open_tab, wait }
import ./driving { drop, latest_message, open_page, seasons }
import ./helpers { day }

with test_tabs

test "the first screen lists the sample's seasons, in the order of the year" {
  tab = open_tab("/")
  expect tab.texts(css(".season .name")).join(" ")
    == "Costa's Broad-billed Rivoli's Berylline Rufous Anna's"
  expect tab.count(css(".season"), showing: "across New Year") == 1
}

test "the example in README.md runs as shown" {
  tab = open_page()
  expect tab.has_text(css(".whose"), "This is a made-up yard")
  juncos = """
    Date,Junco
    2023-11-01,0
    2023-11-20,1
    2023-12-28,3
    2024-01-02,4
    2024-01-10,1
    2024-03-15,1
    """
  tab.add_file("juncos.csv", "text/csv", juncos)
  tab.type("Open a CSV", "juncos.csv")
  expect latest_message(tab) == "Read 6 days."
  expect tab.is_visible("The shortest stretch that holds 80% of sightings")
  expect seasons(tab) == ["Junco | Dec 28 – Jan 10 | 8 of 10 sightings | 14 days, across New Year"]
  tab.type("Share of sightings", "100")
  expect seasons(tab)
    == ["Junco | Nov 20 – Mar 15 | 10 of 10 sightings | 117 days, across New Year"]
  tab.click("Undo")
  expect tab.has_text(css(".whose"), "This is a made-up yard")
}

test "the page fits a phone" {
  tab = open_tab("/")
  tab.resize(360, 740)
  expect not tab.overflows_horizontally(css("html"))
}

test "thirty years of daily counts open, and outlast a reload" {
  set_time_limit(120s)
  var text = "Date,Species,Count\n"
  for index, date in day("1997-01-01").through(day("2026-12-31")) {
    for bird in 0..4 {
      text.add("{date},Warbler {date.month * 3 + bird},{1 + index % 7}\n")
    }
  }

  tab = open_page()
  drop(tab, text)
  tab.reload()
  expect tab.has_text(css(".whose"), "with 10,957 days watched") and seasons(tab).size == 8
  tab.click("Rings")
  tab.scroll_by(css(".year-table"), 0.0, 2000.0)
  wait(1s)
  expect tab.texts(css(".year-table tbody tr > :first-child")).has("1997")
}

test "clicking and typing at random breaks nothing" {
  set_time_limit(120s)
  open_page().run_random_steps(60)
}
