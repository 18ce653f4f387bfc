import test_tabs { BrowserTab, css, open_blank_tab, wait }
import ./driving {
  is_all_readable, lit_name, noon_on, open_arrivals, pick, save_in_another_tab, seasons, this_year,
}
import ./helpers { busy_yard, rufous_yard, see, watched_daily }

with test_tabs, Clock = noon_on("2024-04-20")

test "every species is listed in place of the seasons, and choosing one lights it" {
  tab = open_arrivals(busy_yard())
  expect this_year(tab) == [
    "Rufous: 5 days overdue", "Oriole: Due May 1", "Costa's: Came Mar 1, on time",
    "Bunting: Last seen May 3, 2022", "Cardinal: Here all year", "Chickadee: Here all year",
    "Dove: Here all year", "Finch: Here all year", "Jay: Here all year", "Sparrow: Here all year",
    "Titmouse: Here all year", "Wren: Here all year",
  ]
  expect seasons(tab) == []
  tab.click("Oriole")
  expect tab.texts(css(".hub :is(strong, span)")) == ["Oriole", "Due May 1"]
  expect tab.texts(css(".outlook[aria-pressed=true] .name")) == ["Oriole"]
}

fn on_wheel(tab: BrowserTab) -> Text { tab.texts(css(".on-wheel .name")).join(" ") }

fn choose(tab: BrowserTab, name: Str) {
  tab.click(css(".outlook", showing: name))
  expect lit_name(tab) == name
}

test "choosing a bird that's off the wheel displaces just one other" {
  tab = open_arrivals(busy_yard())
  choose(tab, "Bunting")
  expect on_wheel(tab) == "Rufous Oriole Costa's Bunting Cardinal Chickadee Dove Finch"
  choose(tab, "Dove")
  expect on_wheel(tab) == "Rufous Oriole Costa's Bunting Cardinal Chickadee Dove Finch"
  choose(tab, "Jay")
  expect on_wheel(tab) == "Rufous Oriole Costa's Cardinal Chickadee Dove Finch Jay"
  choose(tab, "Bunting")
  choose(tab, "Wren")
  expect on_wheel(tab) == "Rufous Oriole Costa's Cardinal Chickadee Dove Finch Wren"
  tab.click("Rings")
  expect lit_name(tab) == "Wren" and tab.is_visible("Wren is on the wheel for now.")
}

test "a guest joins her picks or displaces the oldest, and she loses none of them" {
  set_time_limit(120s)
  tab = open_arrivals(busy_yard())
  pick(tab, "Wren Jay")
  choose(tab, "Bunting")
  expect on_wheel(tab) == "Bunting Jay Wren"
  pick(tab, "Rufous Oriole Dove Finch Sparrow Titmouse")
  expect on_wheel(tab) == "Rufous Oriole Dove Finch Jay Sparrow Titmouse Wren"
  choose(tab, "Bunting")
  expect on_wheel(tab) == "Rufous Oriole Bunting Dove Finch Jay Sparrow Titmouse"
  tab.reload()
  tab.click("Arrivals")
  expect on_wheel(tab) == "Rufous Oriole Dove Finch Jay Sparrow Titmouse Wren"
}

test "a guest leaves the wheel if another tab takes it out of the journal" {
  tab = open_arrivals(busy_yard())
  choose(tab, "Bunting")
  save_in_another_tab(tab, rufous_yard("2024-04-20"))
  expect on_wheel(tab) == "Rufous" and lit_name(tab) == "Rufous"
}

test "the key explains the marks, and the help has the rules" {
  var journal = busy_yard()
  see(edit journal, "Vireo", [("2024-04-02", "2024-04-03")])
  tab = open_arrivals(journal)
  keys = ["Rufous", "Vireo"].map(name => {
    choose(tab, name)
    tab.texts(css(".legend .stays li")).join(" | ")
  })

  expect keys == [
    "Today | Came early | Came late | Usually first | First to last | Sure end | Unsure, or so far",
    "Today | Came early | Came late | First to last | Sure end | Unsure, or so far",
  ]
  tab.click("How it works")
  expect tab.has_text(css(".help"), "Arrivals shades each year from its first sighting to its last")
}

test "a journal without birds says so" {
  tab = open_arrivals(watched_daily("2024-04-01", "2024-04-20"))
  expect this_year(tab) == [] and tab.has_text(css(".this-year"), "No birds yet.")
}

test "a page that's left open moves on at her own midnight" with Clock = noon_on("2024-04-15") {
  // It's 10 in the evening there.
  tab = open_blank_tab()
  tab.set_time_zone("Australia/Brisbane")
  tab.visit("/")
  tab.set_frame_rate(4)
  save_in_another_tab(tab, rufous_yard("2024-04-15"))
  tab.click("Arrivals")
  wait(2h - 2s)
  expect this_year(tab) == ["Rufous: Due Apr 15"]
  wait(3s)
  expect this_year(tab) == ["Rufous: 1 day overdue"]
}

test "every word of the list fits a phone, even beside a long name" {
  set_time_limit(120s)
  name = "Northern Rough-winged Swallow (Stelgidopteryxserripennis)"
  var journal = rufous_yard("2024-04-20")
  see(edit journal, name, [("2023-07-20", "2023-07-30"), ("2024-03-20", "2024-03-20")])
  tab = open_arrivals(journal)
  width = each(360, 320)
  tab.resize(width, 740, pixel_ratio: 2.0)
  wait(1s)
  expect this_year(tab) == ["Rufous: 5 days overdue", "{name}: Came Mar 20, 122 days early"]
  expect is_all_readable(tab, ".this-year", width)
}
