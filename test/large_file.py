#!/usr/bin/env python3
"""One tab opens a file that's slow to open, or too large to save, and another saves a change."""

import time

from chromium import Browser, Tab, button, days_of, one_of_each, opening, wait_until

BIRDS = [f"Bird {number}" for number in range(1, 41)]
LARGE_FILE = one_of_each(BIRDS, days_of(2011, 2023))
WARBLERS = [f"Long-named Warbler {number:02}" for number in range(1, 26)]
TOO_LARGE_FILE = one_of_each(WARBLERS, days_of(1999, 2023))
WARNING = ["This browser couldn't save your journal. Download it before you leave."]


def two_tabs(browser):
    first = Tab(browser)
    first.run(opening("Date,Wren,House Sparrow\n2024-03-01,3,1"))
    first.wait_for("document.querySelector('.whose').textContent.includes('1 day watched')")
    return first, Tab(browser)


def expect_in_both(tabs, watched):
    """Returns the saved journal."""
    line = [f"Your journal, with {watched} watched. It stays in this browser."]
    for tab in tabs:
        wait_until(lambda: tab.texts(".whose") == line, lambda: tab.texts(".whose"))
    tabs[0].load()
    assert tabs[0].texts(".whose") == line
    return tabs[0].saved()


def type_nine_wrens(tab):
    """Returns today's date."""
    tab.click("Log a day")
    tab.type(".line:last-child input", "9")
    return tab.run("document.querySelector('input[type=date]').value")


def a_day_is_kept(delay):
    with Browser() as browser:
        first, second = two_tabs(browser)
        today = type_nine_wrens(second)
        first.start(opening(LARGE_FILE))
        time.sleep(delay)

        # The file's birds lengthen the form as they arrive, so a click at Save's position can miss.
        second.run(f"{button('Save')}.click()")
        assert expect_in_both([first, second], "4,750 days")["days"][today] == {"Wren": 9}


def a_removal_is_kept(delay):
    with Browser() as browser:
        first, second = two_tabs(browser)
        for label in ["More", "Remove a species", "Remove House Sparrow"]:
            second.click(label)
        first.start(opening(LARGE_FILE))
        time.sleep(delay)
        second.click("Remove")
        for tab in [first, second]:
            wait_until(lambda: tab.saved()["removed"] and len(tab.saved()["days"]) > 1,
                       lambda: f"removed is {tab.saved()['removed']}")
        journal = expect_in_both([first, second], "4,749 days")
        assert journal["removed"] == ["House Sparrow"] and journal["days"]["2024-03-01"] == {"Wren": 3}


def undo_lasts_until_another_tab_saves():
    with Browser() as browser:
        first, second = two_tabs(browser)
        first.run(opening(TOO_LARGE_FILE))
        wait_until(lambda: first.texts(".whose") == WARNING, lambda: first.texts(".whose"))
        first.click("Undo")
        first.wait_for("document.querySelector('.whose').textContent.includes('1 day watched')")

        first.run(opening(TOO_LARGE_FILE))
        wait_until(lambda: first.texts(".whose") == WARNING, lambda: first.texts(".whose"))
        today = type_nine_wrens(second)
        second.click("Save")
        first.wait_for(f"!{button('Undo')}")
        assert first.texts(".whose") == WARNING and "Warbler" in first.texts(".season .name")[0]
        assert expect_in_both([second], "2 days")["days"][today] == {"Wren": 9}


if __name__ == "__main__":
    for delay in [0.3, 1.0]:
        a_day_is_kept(delay)
        a_removal_is_kept(delay)
    undo_lasts_until_another_tab_saves()
