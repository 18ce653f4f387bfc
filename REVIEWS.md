# Reviews

## 2027-01-08, at a388c26

I drove the built page in Chromium, with real clicks and keys.

- Seasons, Rings' verdicts, the usual opening and "This year" matched a model written from README.md,
  on 24 random journals of five species, with gaps, leap days and winter birds.
- I tried odd names and separators, the first and last dates allowed, a download opened again, bad
  counts in the form, double clicks, Undo, two tabs, and damaged and full storage.
- 300 species over 30 years opened in 6 s, or in 16 s with a column for each. Later steps took 3 s
  at most.

### Bugs

**1. After a save has failed, Undo erases what another tab saved.**

1. Open a file of `Date,Wren` and `2024-03-01,3`, and then open the page in a second tab.
2. In the first tab, open a file that's too large to save. Mine had 25 birds a day for 25 years, or
   228,450 rows, with names of about 21 characters. The page says that it couldn't save the journal.
3. In the second tab, log today with 9 Wren. It's saved, and that tab says "2 days watched".
4. In the first tab, press Undo to take back the file.

Today's 9 Wren should stay. README.md says that Undo lasts "until the page is reloaded or another tab
saves", and with a small file in step 2 the button does go at step 3.

Here the button stayed, and pressing it erased today. Both tabs then said "Your journal, with 1 day
watched", with no warning. The second tab lost its own Undo, and a reload didn't bring the day back.

**2. Only two kinds of apostrophe count as the same, so a bird splits in two, or comes back after
it's removed.** Open this, whose second name has ‘ (U+2018), as Hawaiian birds' names often do:

    Date,Species,Count
    2024-03-01,'I'iwi,2
    2024-03-02,‘I‘iwi,3

That should be one species, with "Mar 1 – Mar 2" and "5 of 5 sightings", since README.md says that
names that differ only in "the kind of apostrophe are one species". The page listed two, with 2 and 3
sightings. `Anna's`, `Annaʼs` (U+02BC) and `Anna´s` were three species too, and `ʻIʻiwi` (U+02BB)
was another.

Or open just the first row, remove 'I'iwi, and open the second. That should say "Read 1 day. Left out
'I'iwi.", by rule 8. It said "Read 1 day.", and the bird was back with 3 sightings, while 'I'iwi was
still on the removed list.

### For the owner to decide

README.md records all but the first of these as choices. I saw each, and each could hurt a birder.

- A journal of over about 200,000 counts can't be saved, or more if its names are short. The page
  warns her, but doesn't say that size is the cause, and README.md gives no limit. If another tab saves
  meanwhile, removing species until the journal is small enough no longer gets it saved.
- A file's day that has only a removed bird becomes watched. So a file of just that bird gives all
  the others a zero on each of its new days, and zeros decide who's late or overdue.
- With a column for each species, `Temp` and `Year` become birds, with 55 and 2,024 sightings. The
  message is only "Read 1 day."
- A row that names a bird but has a blank count is passed over without a word, and its day stays
  unwatched. A row that's in a file twice doubles its count.
- A season of Feb 28 – Mar 1 is "3 days", even in a journal that has only 2023.
- If she takes back every day, the removed list stays, but both "Remove a species" and "Erase my
  journal" are disabled until she has a day again.
