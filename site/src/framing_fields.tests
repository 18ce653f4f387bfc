import random
import test_tabs { BrowserTab, css, role }
import ./driving {
  close_up, drop, noon_on, open_journal, open_page, pick, point_toward, seasons, wheel,
}
import ./helpers { busy_yard, journal_of, see }

with test_tabs

fn names(tab: BrowserTab) -> Text { tab.texts(css(".season .name")).join(" ") }

test "of many species, the most counted are shown until others are picked" {
  common = ["Crow", "Dove", "Emu", "Finch", "Gull", "Hawk", "Ibis", "Jay"]
  var journal = journal_of(common.map(name => ("2024-05-01", name, 2)))
  see(edit journal, "Auk", [("2024-05-02", "2024-05-02")])
  tab = open_journal(journal)
  expect names(tab) == common.join(" ")
  expect tab.is_visible("Showing the 8 most counted of your 9 species.")
  tab.type("Species on the wheel", "au")
  tab.click(role(:option, "Auk"))
  tab.reload()
  expect names(tab) == "Auk"
}

test "a ninth pick pushes out the oldest, and the rest outlast a reload" {
  set_time_limit(120s)
  tab = open_page()
  drop(tab, "Date,Auk,Crow,Dove,Emu,Finch,Gull,Hawk,Ibis,Jay\n2024-03-01,1,1,1,1,1,1,1,1,1")
  pick(tab, "Auk Crow Dove Emu Finch Gull Hawk Ibis Jay")
  expect names(tab) == "Crow Dove Emu Finch Gull Hawk Ibis Jay"
  tab.reload()
  expect names(tab) == "Crow Dove Emu Finch Gull Hawk Ibis Jay"
}

test "expected birds take the wheel's places before the most counted"
    with Clock = noon_on("2024-04-20") {
  tab = open_journal(busy_yard())
  tab.click(each("Spiral", "Rings"))
  expect tab.texts(css(".season .name")).sorted().join(" ")
    == "Cardinal Chickadee Costa's Dove Finch Jay Oriole Rufous"
  expect tab.is_visible("Showing 8 of your 12 species, expected birds first.")
}

test "a long journal shows twelve years at a time, and its seasons count them all" {
  tab = open_journal(journal_of([("1990-03-01", "Wren", 1), ("2026-03-05", "Wren", 1)]))
  expect tab.has_text(css(".notes"), "The wheel shows 2015 to 2026")
  expect seasons(tab) == ["Wren | Mar 1 – Mar 5 | 2 of 2 sightings | 5 days"]
  tab.type("Last year on the wheel", "2001")
  point_toward(tab, 60, 166.0)
  expect close_up(tab) == ["Mar 1, 1990", "1 Wren"]
  tab.click("Log a day")
  tab.click("Save")
  expect tab.has_text(css(".notes"), "The wheel shows 2016 to 2027")
}

test "the arrow keys still walk once the wheel has been moved to other years" {
  tab = open_journal(journal_of([("1990-03-01", "Wren", 1), ("2026-03-05", "Wren", 1)]))
  tab.type("Last year on the wheel", "2001")
  tab.press_in(wheel(), "right")
  expect tab.texts(css(".close-up h2")) == ["Mar 2, 1990"]

  // None of these years was watched.
  tab.type("Last year on the wheel", "2010")
  tab.press_in(wheel(), "left")
  expect tab.texts(css(".close-up h2")) == ["Dec 30, 2010"]
}

test "whatever moves the years or the day, the day in the close-up is one on the wheel" {
  set_time_limit(240s)
  tab = open_journal(journal_of([("1970-01-01", "Wren", 1), ("2000-12-31", "Wren", 1)]))
  var rng = random.new(1)
  for _ in 0..30 {
    match rng.below(4) {
      0 => tab.type("Last year on the wheel", "{rng.between(1981, 2000)}")
      1 => tab.press_in(wheel(), ["left", "right", "up", "down"][rng.below(4)])
      2 => {
        tab.click("Log a day")
        tab.type("Date", "{rng.between(1970, 2026)}-01-01")
        tab.click("Save")
      }
      else => drop(tab, "Date,Wren\n{rng.between(1970, 2026)}-12-31,1")
    }

    last = tab.value("Last year on the wheel").to_int() else panic("a slider has a number")
    expect any year in last - 11..=last { tab.has_text(css(".close-up h2"), "{year}") }
  }
}

test "a pick follows its bird when an older journal's spellings join" {
  birds = ["Crow", "Dove", "Emu", "Finch", "Gull", "Hawk", "Ibis", "Jay", "'I'iwi", "‘I‘iwi"]
  tab = open_journal(journal_of(birds.map(name => ("2024-05-01", name, 2))))
  tab.store(:local, "picks", each(`{"species":["‘I‘iwi"]}`, `{"species":["‘I‘iwi","'I'iwi"]}`))
  expect seasons(tab) == ["'I'iwi | May 1 | 4 of 4 sightings | 1 day"]
}
