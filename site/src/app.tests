import test_tabs { css, open_tab }

with test_tabs

test "the first screen lists the sample's seasons, in the order of the year" {
  tab = open_tab("/")
  expect tab.texts(css(".season .name")).join(" ")
    == "Costa's Broad-billed Rivoli's Berylline Rufous Anna's"
  expect tab.count(css(".season"), showing: "across New Year") == 1
}

test "the page fits a phone" {
  tab = open_tab("/")
  tab.resize(360, 740)
  expect not tab.overflows_horizontally(css("html"))
}
