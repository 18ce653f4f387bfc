# Reviews

## 2027-01-08, at a388c26

I drove the built page in Chromium, with real clicks and keys.

- Seasons, Rings' verdicts, the usual opening and "This year" matched a model written from README.md,
  on 24 random journals of five species, with gaps, leap days and winter birds.
- I tried odd names and separators, the first and last dates allowed, a download opened again, bad
  counts in the form, double clicks, Undo, two tabs, and damaged and full storage.
- 300 species over 30 years opened in 6 s, or in 16 s with a column for each. Later steps took 3 s
  at most.

### Bugs

**1. After a save has failed, Undo erases what another tab saved.**

1. Open a file of `Date,Wren` and `2024-03-01,3`, and then open the page in a second tab.
2. In the first tab, open a file that's too large to save. Mine had 25 birds a day for 25 years, or
   228,450 rows, with names of about 21 characters. The page says that it couldn't save the journal.
3. In the second tab, log today with 9 Wren. It's saved, and that tab says "2 days watched".
4. In the first tab, press Undo to take back the file.

Today's 9 Wren should stay. README.md says that Undo lasts "until the page is reloaded or another tab
saves", and with a small file in step 2 the button does go at step 3.

Here the button stayed, and pressing it erased today. Both tabs then said "Your journal, with 1 day
watched", with no warning. The second tab lost its own Undo, and a reload didn't bring the day back.

**2. Only two kinds of apostrophe count as the same, so a bird splits in two, or comes back after
it's removed.** Open this, whose second name has ‘ (U+2018), as Hawaiian birds' names often do:

    Date,Species,Count
    2024-03-01,'I'iwi,2
    2024-03-02,‘I‘iwi,3

That should be one species, with "Mar 1 – Mar 2" and "5 of 5 sightings", since README.md says that
names that differ only in "the kind of apostrophe are one species". The page listed two, with 2 and 3
sightings. `Anna's`, `Annaʼs` (U+02BC) and `Anna´s` were three species too, and `ʻIʻiwi` (U+02BB)
was another.

Or open just the first row, remove 'I'iwi, and open the second. That should say "Read 1 day. Left out
'I'iwi.", by rule 8. It said "Read 1 day.", and the bird was back with 3 sightings, while 'I'iwi was
still on the removed list.

### For the owner to decide

README.md records all but the first of these as choices. I saw each, and each could hurt a birder.

- A journal of over about 200,000 counts can't be saved, or more if its names are short. The page
  warns her, but doesn't say that size is the cause, and README.md gives no limit. If another tab saves
  meanwhile, removing species until the journal is small enough no longer gets it saved.
- A file's day that has only a removed bird becomes watched. So a file of just that bird gives all
  the others a zero on each of its new days, and zeros decide who's late or overdue.
- With a column for each species, `Temp` and `Year` become birds, with 55 and 2,024 sightings. The
  message is only "Read 1 day."
- A row that names a bird but has a blank count is passed over without a word, and its day stays
  unwatched. A row that's in a file twice doubles its count.
- A season of Feb 28 – Mar 1 is "3 days", even in a journal that has only 2023.
- If she takes back every day, the removed list stays, but both "Remove a species" and "Erase my
  journal" are disabled until she has a day again.

## 2027-01-08, second review, at fb2be35

The code is as it was for the review above, so its two bugs are still open. I drove the built page in
Chromium, and looked where that review didn't. These all held:

- Arrivals' tables and usual firsts and lasts matched a model written from README.md, on 12 random
  journals of five species, with shuffled rows, long breaks and winter birds.
- The journal came through a killed browser, a frozen tab, and leaving the page and coming Back. With
  storage blocked, the page warned and went on working. A hidden tab's wheel caught up when shown.
- I tried five locales, time zones from −11 to +14, impossible dates in the form, files dropped on an
  open dialog, bad files among good ones, picks and guests, the year slider, sorting, and taps.

### Bugs

**1. A day saved in one tab is lost if another tab is still opening a file.**

1. Open a file of `Date,Wren,House Sparrow` and `2024-03-01,3,1`, and then open the page in a second
   tab. There, press "Log a day" and type 9 for Wren.
2. In the first tab, open a large file that doesn't have today. Mine had a column for each of 150
   species, and 5,810 days from 2007 to 2026, in 1.8 MB. It takes 8 s, and is small enough to save.
3. While that tab is busy, go to the second and press Save. It says "Your journal, with 2 days
   watched. It stays in this browser."

The journal should end with 5,811 days, today's 9 Wren among them, as it does if Save comes before or
after those 8 s. Rule 4 says that a file never changes a count that it doesn't give.

Both tabs ended with 5,810 days, and today was unwatched. There was no warning, and neither Undo nor a
reload brought the day back. That happened with Save at 1, 2 and 3 s, and also with a file of 83,000
rows that opened in 2 s. Removing House Sparrow in step 3 was lost in the same way: the bird was back,
and the removed list was empty.

**2. The wheel jumps under the pointer, so a click keeps another day than the one that's shown.** This
needs scroll bars that take up room, as on Windows and Linux.

1. In a window of 1280 × 800, open a file with 1 of each of eight species on every odd day of the
   month, from 2015 to 2026. Mine had full names, such as "Black-capped Chickadee".
2. Move the pointer onto the spiral, hold it still, and read the close-up's date. Then click.

The click should keep that date, as README.md says: "Click to keep the bird and the day."

In 5 of 24 tries it kept another. At (454, 585) the close-up said Jun 18, 2019, and the click kept
Jun 20, 2018. "Edit this day" is then for the wrong day. As the pointer goes from day to day, the page's
scroll bar comes and goes, and each time the wheel moves or changes size, here between 796 and 781
points. It was 3 of 24 at 1440 × 800, and 5 of 24 at 1920 × 950. The sample didn't do it in the two
windows that I tried.

### For the owner to decide

- Rings can call a bird late because of days that she missed. Count 10 a day on March 1–10 and
  April 1–10, 1 a day between them, and 0 on other days, from March 11, 2022 to the end of 2024. The
  counts are the same each year, and she saw the bird on her very first day, yet 2022 is "31 days
  late". That follows README.md's rule for "too little watched". Arrivals says "by Mar 11".
- With firsts on Feb 28, 2025 and Mar 1, 2026, "This year" says "Due Feb 29" in 2027, which has none.
- In a light high-contrast theme (forced colors), the wheel is on white, and its beads can barely be
  seen, so zeros look much like gaps. The lit bird's dates in the list are white on a pale tint.
- If two columns could be the species, the first is taken without a word. So with the headings
  `Bird,Species,Date,Count`, band numbers such as 1041 become species.
- In a file typed by hand, a `"` for ditto in two rows' notes makes them one row, as CSV has it. The
  second day's count is dropped, and the only sign is "Read 3 days." for a file of four.
