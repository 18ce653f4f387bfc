#!/usr/bin/env python3
"""One tab opens a large file, and another saves a change before that has finished."""

import time

from chromium import Browser, Tab, days_of, one_of_each, opening, wait_until

BIRDS = [f"Bird {number}" for number in range(1, 41)]
LARGE_FILE = one_of_each(BIRDS, days_of(2011, 2023))


def two_tabs(browser):
    first = Tab(browser)
    first.run(opening("Date,Wren,House Sparrow\n2024-03-01,3,1"))
    first.wait_for("document.querySelector('.whose').textContent.includes('1 day watched')")
    return first, Tab(browser)


def expect_in_both(tabs, watched):
    """Returns the saved journal."""
    line = [f"Your journal, with {watched} watched. It stays in this browser."]
    for tab in tabs:
        wait_until(lambda: tab.texts(".whose") == line, lambda: tab.texts(".whose"))
    tabs[0].load()
    assert tabs[0].texts(".whose") == line
    return tabs[0].saved()


def a_day_is_kept(delay):
    with Browser() as browser:
        first, second = two_tabs(browser)
        second.click("Log a day")
        second.type(".line:last-child input", "9")
        today = second.run("document.querySelector('input[type=date]').value")
        first.start(opening(LARGE_FILE))
        time.sleep(delay)
        second.click("Save")
        assert expect_in_both([first, second], "4,750 days")["days"][today] == {"Wren": 9}


def a_removal_is_kept(delay):
    with Browser() as browser:
        first, second = two_tabs(browser)
        for label in ["More", "Remove a species", "Remove House Sparrow"]:
            second.click(label)
        first.start(opening(LARGE_FILE))
        time.sleep(delay)
        second.click("Remove")
        for tab in [first, second]:
            wait_until(lambda: tab.saved()["removed"] and len(tab.saved()["days"]) > 1,
                       lambda: f"removed is {tab.saved()['removed']}")
        journal = expect_in_both([first, second], "4,749 days")
        assert journal["removed"] == ["House Sparrow"] and journal["days"]["2024-03-01"] == {"Wren": 3}


if __name__ == "__main__":
    for delay in [0.3, 1.0]:
        a_day_is_kept(delay)
        a_removal_is_kept(delay)
