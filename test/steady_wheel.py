#!/usr/bin/env python3
"""With scroll bars that take up room, going from day to day moves neither the wheel nor the
close-up's row of days, and a click keeps the day that was shown."""

import math

from chromium import Browser, Tab, button, days_of, every, one_of_each, opening

NAMES = [f"{color}-{part} Chickadee" for color in ["Black", "Gray", "Rufous", "White", "Olive"]
         for part in ["capped", "backed", "headed", "browed"]]
WHEEL, ROW = every(".wheel") + "[0]", every(".close-up ol") + "[0]"


def open_on_odd_days(browser, birds):
    tab = Tab(browser)
    tab.run(opening(one_of_each(NAMES[:birds], [day for day in days_of(2015, 2026) if day.day % 2])))
    tab.wait_for(button("Undo"))
    return tab


def shown_day(tab):
    tab.settle()
    return tab.texts(".close-up h2")[0]


def spots(wheel, count):
    """These go round the spiral, and out along it."""
    for index in range(count):
        angle, radius = index * 2.4, wheel["width"] * (0.18 + 0.18 * index / count)
        yield (wheel["x"] + wheel["width"] / 2 + radius * math.sin(angle),
               wheel["y"] + wheel["height"] / 2 - radius * math.cos(angle))


def check_pointing(tab, birds, count):
    tab.settle()
    wheel, row, summaries = tab.box(WHEEL), tab.box(ROW), set()
    for x, y in spots(wheel, count):
        tab.mouse(x, y, "Moved")
        day = shown_day(tab)
        assert (tab.box(WHEEL), tab.box(ROW)) == (wheel, row), (day, tab.box(WHEEL), wheel, tab.box(ROW), row)
        summaries.add(tab.texts(".close-up p")[0].count("Chickadee"))
        tab.mouse(x, y, "Pressed", "Released")
        tab.mouse(1, 1, "Moved")
        assert shown_day(tab) == day
    assert summaries == {0, birds}


if __name__ == "__main__":
    for birds in [8, 20]:
        with Browser() as browser:
            tab = open_on_odd_days(browser, birds)
            for width, height in [(1280, 800), (1440, 800), (1920, 950)]:
                tab.resize(width, height)
                check_pointing(tab, birds, 30)
