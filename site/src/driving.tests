// Steps that the page tests share. They work out positions without the page's own geometry.
import clock { FakeClock }
import json
import math { tau }
import test_tabs { BrowserTab, css, open_tab, role }
import ./helpers { day, journal_of }
import ./journal { Journal }
import ./spiral { Point }

pub fn wheel() -> Text { css(".wheel") }

// Few frames a second make the animations quick to get through.
pub fn open_page() -> BrowserTab {
  tab = open_tab("/")
  tab.set_frame_rate(4)
  tab
}

// The pixel in the middle of a slot, at a radius where the wheel's own is 500.
pub fn on_wheel(tab: BrowserTab, slot: Int, radius: F64) -> Point {
  pixel_at(tab.bounding_box(wheel()).width, slot, radius)
}

pub fn pixel_at(wheel_width: F64, slot: Int, radius: F64) -> Point {
  scale = wheel_width / 1000.0
  angle = (F64(slot) + 0.5) / 366.0 * tau
  Point { x: (500.0 + radius * angle.sin()) * scale, y: (500.0 - radius * angle.cos()) * scale }
}

pub fn point_toward(tab: BrowserTab, slot: Int, radius: F64) {
  at = on_wheel(tab, slot, radius)
  tab.point_at(wheel(), at.x, at.y)
}

pub fn lit_name(tab: BrowserTab) -> Text { tab.texts(css(".hub strong")).join(" and ") }

// A tab that's asleep doesn't hear of the save.
pub fn save_in_another_tab(tab: BrowserTab, journal: Journal, is_heard: Bool = true) {
  tab.store(:unsent, "journal", json.encode(journal), is_heard: is_heard)
}

pub fn open_journal(journal: Journal) -> BrowserTab {
  tab = open_page()
  save_in_another_tab(tab, journal)
  tab
}

pub fn open_arrivals(journal: Journal) -> BrowserTab {
  tab = open_journal(journal)
  tab.click("Arrivals")
  tab
}

pub fn drop(tab: BrowserTab, contents: [u8], name: Str = "birds.csv") {
  tab.add_file(name, "text/csv", contents)
  tab.drop_files(css("h1"), [name])
}

pub fn latest_message(tab: BrowserTab) -> Text { tab.texts(css(".toast"))[0].replace(" ×", "") }

pub fn from_menu(tab: BrowserTab, item: Str) {
  tab.click("More")
  tab.click(item)
}

pub fn downloaded(tab: BrowserTab) -> Text {
  from_menu(tab, "Download as CSV")
  tab.downloads().last()?.text() else panic("a file was downloaded")
}

pub fn stored_journal(tab: BrowserTab) -> Journal {
  json.decode<Journal>(tab.stored(:unsent, "journal") else panic("a journal was saved"))
}

pub fn noon_on(date: Str) -> FakeClock { FakeClock { ms: (day(date).start_of_day() + 12h).ms() } }

// Each row of the list of seasons.
pub fn seasons(tab: BrowserTab) -> List<Text> {
  tab.texts(css(".season > *")).chunks(4).map(row => row.join(" | "))
}

pub fn this_year(tab: BrowserTab) -> List<Text> {
  tab.texts(css(".outlook > *")).chunks(2).map(row => row.join(": "))
}

// Whether this part of the page is within the window's width, with nothing in it cut off or to be
// scrolled to. A sort button's padding sticks out of its heading, so the button itself is asked.
pub fn is_all_readable(tab: BrowserTab, part: Str, window_width: Int) -> Bool {
  box = tab.bounding_box(css(part))
  0.0 <= box.x <= F64(window_width) - box.width
    and not tab.overflows_horizontally(
      css("html, {part} :is(div, ul, td, th:not(:has(button)), button, span)")
    )
}

pub fn pick(tab: BrowserTab, names: Str) {
  for name in names.words() {
    tab.type("Species on the wheel", name)
    tab.click(role(:option, name))
  }

  tab.press("escape")
}

pub fn close_up(tab: BrowserTab) -> List<Text> { tab.texts(css(".close-up :is(h2, p)")) }

pub fn open_wrens() -> BrowserTab {
  open_journal(journal_of([("2026-05-01", "Wren", 3), ("2026-05-03", "Wren", 1)]))
}

// Such as "Wren: 2 of 2 sightings".
pub fn totals(tab: BrowserTab) -> List<Text> {
  tab.texts(css(".season :is(.name, .held)")).chunks(2).map(row => row.join(": ")).sorted()
}

// Returns the page's message.
pub fn open_file(tab: BrowserTab, text: Str) -> Text {
  drop(tab, text)
  latest_message(tab)
}

pub fn remove_species(tab: BrowserTab, name: Str) {
  from_menu(tab, "Remove a species")
  tab.click("Remove {name}")
  tab.click(css("button.danger"))
  tab.click("Close")
}

// The dialog's two lists, with a bar between them.
pub fn listed(tab: BrowserTab) -> Text {
  from_menu(tab, "Remove a species")
  (kept, removed) = (tab.texts(css(".kept span")), tab.texts(css(".removed span")))
  tab.click("Close")
  "{kept.join(", ")} | {removed.join(", ")}".trim()
}
