import test_tabs { BrowserTab, css }
import ./driving { open_page, seasons }

with test_tabs

fn drop(tab: BrowserTab, text: Str) {
  tab.add_file("birds.csv", "text/csv", text.bytes)
  tab.drop_files(css("h1"), ["birds.csv"])
}

test "both shapes in the help mean what it says, and download the same" {
  tab = open_page()
  drop(
    tab,
    each(
      "Date,Rufous,Anna's\n2024-03-01,2,1\n2024-03-02,0,0\n2024-03-03,,",
      "Date,Species,Count\n2024-03-01,Rufous,2\n2024-03-01,Anna's,1\n2024-03-02,,0",
    ),
  )
  expect tab.is_visible("Read 2 days.")
  expect tab.is_visible("Mar 2, 2024: saw none") and tab.is_visible("Mar 3, 2024: didn't watch")
  tab.click("More")
  tab.click("Download as CSV")
  expect tab.downloads()[0].text()
    == "\u{feff}Date,Species,Count\r\n2024-03-01,Rufous,2\r\n2024-03-01,Anna's,1\r\n2024-03-02,,0\r\n"
}

test "opening a file twice counts no bird twice" {
  tab = open_page()
  for _ in 0..2 { drop(tab, "Date,Wren\n2024-03-01,2") }
  expect tab.is_visible("Read 1 day, replacing 1 that you had.")
  expect seasons(tab) == ["Wren | Mar 1 | 2 of 2 sightings | 1 day"]
  tab.click("Undo")
  expect seasons(tab).size == 6
}

test "a file with one bad line changes nothing, and says which" {
  tab = open_page()
  drop(tab, "Date,Wren\n2024-03-01,2\n3/2/24,1")
  expect tab.texts(css(".alert p"))
    == ["Nothing was taken from birds.csv. On line 3, “3/2/24” isn't a date such as 2024-03-01."]
  expect seasons(tab).size == 6
  drop(tab, "Date,Wren\n2024-03-01,2")
  expect tab.count(css(".alert")) == 0
}

test "a journal that can't be saved says so, and can still be undone and downloaded" {
  tab = open_page()
  tab.set_storage_full(true)
  for date in ["2024-03-01", "2024-03-02", "2024-03-03"] { drop(tab, "Date,Wren\n{date},2") }
  tab.click("Undo")
  expect tab.has_text(css(".whose"), "couldn't save your journal")
  tab.click("More")
  tab.click("Download as CSV")
  expect tab.downloads()[0].text().ends_with("2024-03-01,Wren,2\r\n2024-03-02,Wren,2\r\n")
}

test "the browser asks before a journal that couldn't be saved is left" {
  tab = open_page()
  tab.set_storage_full(true)
  tab.click("Log a day")
  tab.click("Save")
  tab.reload()
  expect tab.browser_messages() == ["Leave site?"]
}

test "a damaged journal isn't passed off as an empty one" {
  tab = open_page()
  tab.store(:unsent, "journal", "oops")
  tab.reload()
  expect tab.is_visible("The journal saved in this browser couldn't be read.")
}
