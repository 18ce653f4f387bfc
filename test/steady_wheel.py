#!/usr/bin/env python3
"""With scroll bars that take up room, going from day to day moves neither the wheel nor the
close-up's row of days, and a click keeps the day that was shown."""

import itertools
import math
import random

from chromium import Browser, Tab, button, days_of, every, one_of_each, opening

NAMES = [f"{color}-{part} Chickadee" for color in ["Black", "Gray", "Rufous", "White", "Olive"]
         for part in ["capped", "backed", "headed", "browed"]]
WHEEL, ROW = every(".wheel") + "[0]", every(".close-up ol") + "[0]"


def open_on_odd_days(browser, birds):
    tab = Tab(browser)
    tab.run(opening(one_of_each(NAMES[:birds], [day for day in days_of(2015, 2026) if day.day % 2])))
    tab.wait_for(button("Undo"))
    return tab


def shown_day(tab):
    tab.settle()
    return tab.texts(".close-up h2")[0]


def layout(tab):
    return tuple({key: box[key] for key in ["x", "y", "width", "height"]}
                 for box in [tab.box(WHEEL), tab.box(ROW)])


def spots(wheel, count):
    """These go round the spiral, and out along it."""
    for index in range(count):
        angle, radius = index * 2.4, wheel["width"] * (0.18 + 0.18 * index / count)
        yield (wheel["x"] + wheel["width"] / 2 + radius * math.sin(angle),
               wheel["y"] + wheel["height"] / 2 - radius * math.cos(angle))


def check_pointing(tab, birds, count):
    tab.settle()
    (wheel, row), summaries = layout(tab), set()
    for x, y in spots(wheel, count):
        tab.mouse(x, y, "Moved")
        day = shown_day(tab)
        assert layout(tab) == (wheel, row), (day, layout(tab), wheel, row)
        summaries.add(tab.texts(".close-up p")[0].count("Chickadee"))
        tab.mouse(x, y, "Pressed", "Released")
        tab.mouse(1, 1, "Moved")
        assert shown_day(tab) == day
    assert summaries == {0, birds}


def open_uneven_journal(browser, rng):
    """A day has from none to twenty birds, and each bird has a different number of years."""
    rows = [f"{day},{name},{rng.randrange(1, 2000)}" for day in days_of(2021, 2026) if day.day % 3
            for index, name in enumerate(NAMES[:rng.choice([1, 3, 20])]) if day.year > 2020 + index % 6]
    tab = Tab(browser)
    tab.run(opening("\n".join(["Date,Species,Count", *rows])))
    tab.wait_for(button("Undo"))
    return tab


def wander(tab, rng, view):
    """Takes random steps from day to day, at any scroll, and returns what went wrong."""
    def spot():
        wheel, height = tab.box(WHEEL), tab.run("innerHeight")
        return rng.choice([(x, y) for x, y in spots(wheel, 200) if 0 < y < height])

    def press_key():
        tab.run(f"{WHEEL}.focus({{ preventScroll: true }})")
        tab.call("Input.dispatchKeyEvent", type="keyDown", key=rng.choice(["ArrowLeft", "ArrowRight"]))

    def press_day():
        tab.run(f"{every('.close-up li button:enabled')}.at({rng.choice([0, 1, -2, -1])}).click()")

    def point():
        nonlocal pointer
        pointer = spot()
        tab.mouse(*pointer, "Moved")

    tab.click(view)
    pointer = None
    point()
    for _ in range(6):
        # She scrolls, often to the very end, and perhaps clicks without moving the pointer.
        tab.run(f"scrollBy(0, Math.min({rng.choice([-60, 60, 9999, 9999])}, {WHEEL}.getBoundingClientRect().bottom - 250))")
        day = shown_day(tab)
        tab.mouse(*pointer, "Pressed", "Released")
        if shown_day(tab) != day:
            return f"a click on {day} kept {shown_day(tab)}"
        for step in rng.choices([point, point, press_key, press_day], k=2):
            before = layout(tab)
            step()
            shown_day(tab)

            # Outside the spiral the pointer chooses only a bird, whose table lies above the row.
            parts = 2 if view == "Spiral" or step == press_day else 1
            if layout(tab)[:parts] != before[:parts]:
                return f"{step.__name__} moved {before} to {layout(tab)}"


def check_wandering():
    rng = random.Random(1)
    windows = [(1440, 800), (1440, 1200), (1280, 580), (700, 1700)]
    with Browser() as browser:
        tab, problems = open_uneven_journal(browser, rng), []
        for window, view in itertools.product(windows, ["Spiral", "Rings", "Arrivals"]):
            tab.resize(*window)
            if problem := wander(tab, rng, view):
                problems.append(f"{view} in {window}: {problem}")
    assert not problems, f"{len(problems)} of 12 went wrong:\n" + "\n".join(problems)


def check_leaning():
    """The sample's page fits this window, unless the leaning wheel sticks out of it."""
    with Browser() as browser:
        tab = Tab(browser, 1440, 800)
        for x, y in spots(tab.box(WHEEL), 10):
            tab.mouse(x, y, "Moved")
            tab.settle()
            assert tab.run("document.documentElement.scrollHeight") == 800


if __name__ == "__main__":
    check_leaning()
    check_wandering()
    for birds in [8, 20]:
        with Browser() as browser:
            tab = open_on_odd_days(browser, birds)
            for width, height in [(1280, 800), (1440, 800), (1920, 950)]:
                tab.resize(width, height)
                check_pointing(tab, birds, 30)
