#!/usr/bin/env python3
"""Whatever two tabs change at once, the journal ends as if one change had come after the other."""

import copy
import itertools
import json
import time

from chromium import JOURNAL_KEY, Browser, Tab, button, days_of, one_of_each, opening, wait_until

# Each tab has a day, a bird and a removed bird of its own to change.
DAYS, BIRDS, REMOVED = ["2024-03-01", "2024-03-02"], ["Jay", "Junco"], ["Crow", "Dove"]
START = {"days": {day: {"Jay": 1, "Junco": 2, "Wren": 3} for day in DAYS}, "removed": REMOVED}

# This stands in for a large journal. The tab is busy between reading the journal and writing it.
BE_SLOW = """{
    const write = Storage.prototype.setItem
    Storage.prototype.setItem = function (key, text) {
        const end = performance.now() + (key.endsWith('journal') ? 250 : 0)
        while (performance.now() < end) {}
        write.call(this, key, text)
    }
}"""


# Each change gets its tab ready. It returns the last step, and what that does to a plain journal.

def press(tab, *labels):
    for label in labels[:-1]:
        tab.click(label)
    tab.wait_for(button(labels[-1]))
    return f"{button(labels[-1])}.click()"


def open_file(tab, own):
    day = f"2024-04-0{own + 1}"
    return opening(f"Date,Wren\n{day},5"), lambda it: it["days"].update({day: {"Wren": 5}})


def edit_day(tab, own):
    tab.click(f"Mar {own + 1}, 2024: saw 1")
    save = press(tab, "Edit this day", "Save")
    tab.type(".line:last-child input", "9")
    return save, lambda it: it["days"].setdefault(DAYS[own], {}).update(Wren=9)


def take_back_day(tab, own):
    tab.click(f"Mar {own + 1}, 2024: saw 1")
    return press(tab, "Edit this day", "I didn't watch"), lambda it: it["days"].pop(DAYS[own], None)


def remove(tab, own):
    def model(journal):
        journal["removed"].append(BIRDS[own])
        for counts in journal["days"].values():
            counts.pop(BIRDS[own], None)
    return press(tab, "More", "Remove a species", f"Remove {BIRDS[own]}", "Remove"), model


def allow(tab, own):
    def model(journal):
        journal["removed"] = [name for name in journal["removed"] if name != REMOVED[own]]
    return press(tab, "More", "Remove a species", f"Allow again: {REMOVED[own]}"), model


def erase(tab, _):
    return press(tab, "More", "Erase my journal", "Erase"), lambda it: it.update(days={}, removed=[])


def undo(tab, _):
    tab.run(opening("Date,Wren\n2024-03-05,7"))
    return press(tab, "Undo"), lambda it: it["days"].pop("2024-03-05")


CHANGES = [open_file, edit_day, take_back_day, remove, allow, erase, undo]


def outcome(tabs, changes):
    """Returns what was saved, unless one order of the changes explains it."""
    tabs[0].run(f"localStorage[{JOURNAL_KEY}] = {json.dumps(json.dumps(START))}")
    for tab in tabs:
        tab.wait_for(f"localStorage[{JOURNAL_KEY}] == {json.dumps(json.dumps(START))}")
        tab.load()
    steps, models = zip(*(change(tabs[own], own) for own, change in enumerate(changes)))
    start = tabs[changes.index(undo) if undo in changes else 0].saved()
    wait_until(lambda: is_at_rest(tabs), lambda: "the tabs differ")

    allowed = []
    for first, second in [(0, 1), (1, 0)]:
        allowed.append(copy.deepcopy(start))
        models[first](allowed[-1])
        if changes[second] != undo:  # Undo ends when another tab saves.
            models[second](allowed[-1])

    tabs[0].run(BE_SLOW)
    tabs[0].start(steps[0])
    time.sleep(0.1)
    tabs[1].run(steps[1])
    wait_until(lambda: tabs[0].saved() != start and is_at_rest(tabs), lambda: "the tabs differ")
    return None if tabs[0].saved() in allowed else tabs[0].saved()


def is_at_rest(tabs):
    for tab in tabs:
        tab.settle()
    locks = tabs[0].run("navigator.locks.query()")
    return not locks["held"] and not locks["pending"] and tabs[0].saved() == tabs[1].saved()


def open_tabs(browser, count):
    first = Tab(browser, 600, 600)
    first.run(opening("Date,Wren\n2024-03-01,1"))
    first.wait_for(button("Undo"))
    return [first] + [Tab(browser, 600, 600) for _ in range(count - 1)]


def check(pairs):
    with Browser() as browser:
        tabs = open_tabs(browser, 2)
        lost = [f"{slow.__name__} during which {quick.__name__}: {saved}"
                for slow, quick in pairs if (saved := outcome(tabs, [slow, quick]))]
    assert not lost, f"{len(lost)} of {len(pairs)} pairs lost a change:\n" + "\n".join(lost)


def check_a_crowd():
    """Each save here comes right after another tab's, and long names make that slow to arrive."""
    with Browser() as browser:
        tabs, days = open_tabs(browser, 3), days_of(2023, 2023)[:45]
        for index, day in enumerate(days):
            tabs[index % 3].start(opening(one_of_each(["Wren" * 5000], [day])))
        wait_until(lambda: len(tabs[0].saved()["days"]) == 1 + len(days),
                   lambda: f"{len(tabs[0].saved()['days']) - 1} of {len(days)} files were kept")


def check_leaving_while_waiting():
    asks = "!dispatchEvent(new Event('beforeunload', { cancelable: true }))"
    with Browser() as browser:
        busy, waiting = open_tabs(browser, 2)
        busy.run("new Promise(held => navigator.locks.request('turn', () => new Promise(it => held(end = it))))")
        assert not waiting.run(asks)
        for label in ["More", "Remove a species", "Remove Wren", "Remove", "Close"]:
            waiting.click(label)
        assert waiting.run(asks) and waiting.saved()["removed"] == []
        busy.run("end()")
        wait_until(lambda: waiting.saved()["removed"] == ["Wren"] and not waiting.run(asks), waiting.saved)


def check_without_locks():
    plain_http = "delete Navigator.prototype.locks; Object.defineProperty(window, 'isSecureContext', { value: false })"
    refused = "LockManager.prototype.request = async () => { throw new DOMException('', 'SecurityError') }"
    with Browser() as browser:
        [tab] = open_tabs(browser, 1)
        for day, script in [("2024-04-01", refused), ("2024-04-02", plain_http)]:
            tab.run(f"{script}; true")
            tab.run(opening(f"Date,Wren\n{day},1"))
            wait_until(lambda: day in tab.saved()["days"], tab.saved)


# Only one tab at a time has an Undo.
EVERY_PAIR = [pair for pair in itertools.product(CHANGES, CHANGES) if pair != (undo, undo)]

if __name__ == "__main__":
    # slow/races.py tries the other pairs too.
    check([pair for pair in EVERY_PAIR if open_file in pair or undo in pair])
    check_a_crowd()
    check_leaving_while_waiting()
    check_without_locks()
