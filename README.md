# The Hummingbird Year

This web page is for a backyard birder who has years of dated counts. It winds them into a spiral of
iridescent feathers, one turn to a year, and finds each species' season, even when that runs across
New Year's Day. It also shows which years were early or late, and who's due now. Her journal stays
in her browser.

The page is written in Stet, whose pages are experimental, and it has only been tried in Chromium.

## Find a bird's season

1. Run `stet run` in this folder, and open the address that it prints. You need Stet, and Node 22.15
   or later. The page begins with a made-up yard.
2. Save these lines as juncos.csv. The zero says that you watched that day and saw none. A date
   that's left out wasn't watched.

   ```csv
   Date,Junco
   2023-11-01,0
   2023-11-20,1
   2023-12-28,3
   2024-01-02,4
   2024-01-10,1
   2024-03-15,1
   ```

3. Press **Open a CSV**, and choose the file. The page says "Read 6 days." Under "The shortest
   stretch that holds 80% of sightings", it lists the junco's season:

   ```text
   Junco                         Dec 28 – Jan 10
   8 of 10 sightings    14 days, across New Year
   ```

4. Move the slider to 100%. The season becomes "Nov 20 – Mar 15", with "10 of 10 sightings".
5. Press **Undo** to take the file back, before you open your own.

## What's proved, in brief

The main calculations are proved for every journal. Each season is the shortest run of days that
holds the chosen share. A leap day never pushes later dates out of line, and a day without watching
is never read as a zero. Early and late years, firsts and lasts, and who's due all follow the rules
below. Once a file has been read, it changes only the counts that it gives, and brings back no
removed bird.

The rest is only tested. That includes all that's drawn or put into words, such as that a gap looks
different from a zero. It also includes reading and writing CSV, telling which names are one
species, saving, Undo and keeping two tabs in step. The details are under
[What's proved](#whats-proved) and [What's only tested](#whats-only-tested).

## Using it

- **Tilt the wheel** toward a bird's name, with the pointer or a finger, and that species flashes.
  Click to keep the bird and the day. The arrow keys move by a day or a year.
- **A feather** is a day when the lit bird was seen, **a bead** is a count of zero, and **a gap** is
  a day without watching. Feathers are scaled to each species' own highest count.
- **The slider** sets the share of sightings that a season has to hold, from 50% to 100%.
- **Rings** gives each season a ring, and fans the lit one out by year, to show early and late
  years.
- **Arrivals** shades each year from its first bird to its last, and lists who's due this year. A
  dot is a sure end, an arrowhead is an unsure or unfinished one, and a pointer on the rim is today.
- **Log a day** or **Open a CSV** to replace the made-up sample with your own journal. It stays in
  your browser, and you can download it. The ⓘ button shows the two shapes that a file can have.
- **Remove a species,** in the More menu, takes a bird out of your journal, and keeps files from
  bringing it back. The same dialog has **Allow again**.

## The rules and limits

The rules in **bold** must always hold. The others are what the page decides where the brief,
SPEC.md, is silent. Each subject ends with any known limits.

### Days and counts

- **A day without watching always looks different from a count of zero,** in a window of any size,
  and in a high-contrast theme. There the wheel and the days' marks keep their dark ground, and
  beads have a contrast of at least 3 with it.
- **Leap days never push later dates out of line.** The calendar has 366 days, and a common year
  leaves February 29 empty. That empty day counts as watched if the days on both sides of it were.
- On a day that was watched, a species with no count is a zero. A species that was never seen isn't
  listed. Days before the journal began weren't watched.
- Dates run from 1900 to today, and a count is at most 1,000,000.
- Limit: a season's length, or a number of days early or late, counts February 29 whenever it spans
  it. So Feb 28 – Mar 1 is "3 days" even in a journal of only 2023, and a bird can be due on
  February 29 of a common year.

### Seasons

- **Each season is the shortest circular run of whole days that holds the chosen share of
  sightings.** Of equally short ones, the fullest wins, and then the one that begins first in the
  year.
- Each bird counted is one sighting. Counts aren't adjusted for how often a date was watched.
- A season counts every year, on the wheel or off it.

### The wheel

- **A click on the wheel keeps the day that the close-up showed. Going from day to day moves neither
  the wheel nor the close-up's row of days,** so the day's counts are below that row. Only a wheel
  that's too large for its window scrolls, so that the spiral follows the arrow keys.
- The wheel is never under 550 of the screen's pixels across, since a smaller one loses its gaps. In
  a window that's too short it scrolls with the page, and in one that's too narrow it scrolls
  sideways. There a finger's drag scrolls it in place of tilting it, and a tap chooses.
- It shows up to 8 species and 12 years at once, and a larger journal gets fields to choose which.
  Until she picks her own, expected birds take the eight places first, and then the others, each by
  most counted. A ninth pick pushes out the oldest.
- Choosing a bird that's off the wheel makes it a guest there. It takes the place of the previous
  guest, or else of the last of the eight, or of her oldest pick. If she has picked fewer than
  eight, it joins them. It isn't a pick, and leaves when she changes her picks or reloads.
- The places, the picks and the guest are the same in every view.

### Rings

- A species' year runs from the middle of one off-season to the middle of the next, so a winter
  stays whole. It's early or late by how its own season's first day compares with the usual opening.
- **Of a species' years that are early, on time or late, at most half are early and at most half are
  late.** The usual opening is the median of their own openings, on the wheel or off it, in the
  order of the species' year. With an even number it's midway between the middle two, or the earlier
  day if that falls between two. With no such year, Rings has no dashed line, no key for one, and no
  "Usually opens".
- A year is "too little watched" exactly when one of these holds. The last two apply only to a year
  that would otherwise be early, on time or late.
  - One break in the watching took over half of the usual season, which is that of all the years.
  - Fewer than one in ten of the usual season's days were watched.
  - One break took over half of the wait, and more than seven days of it. The wait runs from the
    usual season's first day to the day before the year's own opening.
  - None of the eight days before the year's own opening was watched.
- A year gets no lane if it has no sightings and its season wasn't watched at all. A closed ring
  shows only a season, and no single days.
- Limit: a year that she began watching in mid-season can read late, even if she saw the bird on her
  very first day.

### Arrivals

- A species' years, the lit bird's lanes and the closed rings are those of Rings at 90%, so Arrivals
  has no slider. The current year holds today, which moves on at the device's midnight, and earlier
  ones are past.
- A species whose 90% season is over 270 days is year-round, and has no firsts, lasts or table. Its
  lanes have just their days, and its closed ring is a full circle.
- **Each first and last is a day when that bird was counted, and none of that year's sightings lies
  outside them.** A first is sure unless the 21 days before it hold a sighting of that bird, or
  eight unwatched days in a row. So is a last, by the 21 days after it, where days that haven't come
  are unwatched.
- The usual first and last are the medians of the sure ones in past years, taken as for the usual
  opening. **Of the past years that are early, on time or late, at most half are early and at most
  half are late.** The current year has no part in that.
- A bird is expected if it has a usual first, and was seen in at least half of the past years that
  have any watched day.
- **A bird is never over seven days late or overdue unless she watched, and didn't see it, on or
  after its due day and before any came.**
- "This year" gives every species the first of these that fits: here all year; came; last seen, if
  it isn't expected; due, up to the day of its usual first; overdue, for 30 days after that, if a
  first today would be sure; and was due.
- Overdue and due birds come first, earliest due at the top, and then those that came, latest first.
  One that "was due" goes with the rest. Ties go by name, whatever its case and accents.
- The table has each past year that Rings lists at 90%, and the current one once the bird has come.
  Until then, the current year's lane says "none yet".
- Every bird's stays have the same deep blue-green shade, since red feathers are lost on dark red.

### Files

- **Opening a file never changes a count of birds that the file doesn't give.** Each count that it
  does give, a zero too, replaces the journal's for that species and day, unless the species was
  removed. The page says how many counts above zero changed.
- A file is in UTF-8, and writes its dates as 2024-03-01. A blank is no count, X is one bird, and
  rows for the same species and day add up. A row with no species and a zero only makes its day
  watched.
- With a column for each species, every heading but a few such as Notes and Total is a species.
- One bad line refuses the whole file. So do two columns that could be its date, or its count. With
  a column for each species, so does a count under no heading, unless it's in a first column of row
  numbers.
- A download has no zeros for species, so opening an old one doesn't remove a species logged since.
- Limits, of which the page gives no warning:
  - Columns of other numbers, such as Temp or Year, become birds.
  - Of two columns that could be the species, such as Bird and Species, the first is taken.
  - A row that names a bird but has a blank count is passed over, and doesn't make its day watched.
  - A row that's in a file twice doubles its count.
  - A ditto mark (") is read as CSV's quote, and can swallow rows.

### Names

- Names that differ only in case, spacing or the kind of apostrophe are one species. There are seven
  kinds: ' (U+0027), ’ (U+2019), ‘ (U+2018), ʼ (U+02BC), ʻ (U+02BB), ´ (U+00B4) and \` (U+0060). A
  name without its apostrophe is another species.
- If a saved journal has several such spellings, they join under one as it opens, and a pick follows
  its bird. Their counts on one day add up, to 1,000,000 at most. If one was removed while another
  has counts, the counts stay, and the name leaves the removed list.

### The form

- A count that was typed stays, and the others follow the date and other tabs' saves.
- Cancel and Escape drop what was typed. But once Save is pressed the form waits for any other tab,
  and even Escape doesn't stop the day from being saved.

### Removed species

- Removing a species asks first, and then takes its counts under every spelling. Its days stay
  watched, even those that had no other bird.
- **While a species is on the removed list, the journal has no count of it, whatever files she
  opens.** A file's counts of it are passed over, but their days become watched, and a bad one still
  refuses the file. If any was above zero, the message ends "Left out House Sparrow.", spelled as on
  the list. Names there and in the dialog are alphabetical, whatever their case and accents.
- The list is saved with the journal, so every tab has it. It isn't in the download.
- Allow again restores no counts, but lets files bring the bird in. So does logging at least one by
  hand, even in a form that was open before the removal. Erasing the journal clears the list.
- Limits:
  - A file of just a removed bird gives all the others a zero on each of its new days, and zeros
    decide who's late or overdue.
  - If she takes back every day one by one, the sample returns and the list stays. "Remove a
    species" and "Erase my journal" are then disabled until she has a day again.

### Undo

- Undo takes back the last 20 changes, until the page is reloaded or another tab saves. Another
  tab's save ends it even if this one's last save failed.
- **Undo gives back exactly the counts that a removal took.** It takes back a change to the counts
  and the removed list as one.

### Saving

- **A change that the page said was saved is never lost to another tab's file or Undo,** except as
  the last two limits here say. One tab at a time holds a lock to change the journal. While one
  opens a large file, another's change waits, and is then made to the result.
- A tab that couldn't save keeps its journal, with a warning, and can download it.
- The browser asks before she leaves typed counts, a change that's still waiting, or a journal that
  couldn't be saved.
- Limits:
  - A browser saves about 5 million characters, and a count takes five or so more than its bird's
    name. That's roughly 200,000 counts with full names, such as 20 birds a day for 25 years. The
    warning doesn't say that size is the cause.
  - A very large file is slow to open. One of 300 species over 30 years took from 6 to 16 seconds.
  - If one tab couldn't save and another then does, the first saves nothing more until it's
    reloaded, even if its journal is made small enough.
  - The browser only gives locks to https and localhost. Over plain http, a change can be lost if
    it's made while another tab is busy with one.
  - A tab that gets the lock waits two seconds to hear of the last holder's save, which takes a few
    milliseconds. If the browser were slower than that, the save could be lost. After a crash, one
    change may wait that long.

## What's proved

These are proved for every journal, share and date, unless the page stops with an error. None covers
showing the answers, saving them, or telling which spellings are one species.

- **Seasons** (season.stet, flock.stet). A season follows the rule above, ties included, and only
  one run does. The bird was seen on its first and last dates, and its two totals are right. Of the
  species that the page asks for, just those that were seen are listed, each with its own counts and
  season.
- **Each year** (openings.stet). A year's own season is that of just its own sightings. A year is
  listed, once and in order, exactly when the bird was seen in it or any of its usual season was
  watched.
- **Early and late** (openings.stet, watched.stet, median.stet). The usual opening and "too little
  watched" are exactly as above, and at most half of the judged years are early, and at most half
  late. A year's days early or late run from the usual opening to its own, when the bird really was
  counted. A year is never "too little watched" if she logged all its days and the eight before. A
  bird is "not seen" only if she never counted it that year, and watched some of its usual season.
  It's over seven days late only if she watched on some day from the usual opening until its own.
- **Firsts and lasts** (stays.stet, migration.stet, outlook.stet). A bird that isn't year-round has
  them in every year when it was seen, and the current year holds today. They, their sureness, the
  usual first and last, and who's expected are exactly as above.
- **This year** (outlook.stet). Each species that was seen is listed once, with the status that fits
  it, and the due and those that came are in order. The rule on being over seven days late or
  overdue holds. For the wheel's places, expected birds rank first, and then the others, each by
  most counted.
- **Leap days** (calendar.stet). Two dates share a position on the calendar exactly when they have
  the same month and day. The positions are in calendar order, every date is found again from its
  year and position, and only February 29's is ever empty.
- **The journal** (journal.stet, journal/sightings.stet). A date reads as unwatched exactly when the
  journal lacks it, and as zero exactly when it's there with none of that species. A species'
  sightings are just its counts, on the right dates, and just the species that were seen are listed.
  Logging a day, or taking one back, changes no other day.
- **The wheel's days** (chart.stet, spiral.stet). Each species is handed to the painter with a lane
  for each of its years that touches the wheel's, and with every day of the wheel and of those
  lanes, once and in order. Each day has its own date's reading for that species, as does each day
  of the close-up. The window of years is as full as it can be, and can be moved to any year.
- **Files** (journal/files.stet). Once a file has been read, each of its counts becomes the
  journal's, unless its species was removed. Every other count stays, and just its days become
  watched.
- **Removed species** (journal/removals.stet). Removing a species takes all of its counts and puts
  it on the list, and changes no other bird or watched day. A file never gives a listed bird a
  count, and never changes the list. Allow again takes just that bird off the list, and changes no
  count. Logging a day takes off just the birds that she counted.
- **Joining spellings** (journal/joining.stet). Afterward no species has counts under two spellings,
  and each day's count is the sum of its spellings', up to 1,000,000. No watched day changes, and
  just the species that have counts leave the removed list.
- **The form** (entry.stet). When the form is brought up to date, what she typed stays, and every
  other line gets the journal's count.
- **Tilting** (tilt.stet). Each direction picks exactly one species, and each species has a
  direction.

## What's only tested

- **That a gap looks different from a zero.** paint.tests reads the pixel at each zero and gap of
  the lit bird, on a wheel of 12 years and 8 species. The faintest zero has to be twice as pale as
  the palest gap. It tries the spiral, three rings of Rings and two of Arrivals, in six windows from
  1280 × 800 down to 320 × 568, but only at rest. wheel.tests checks the least size in 36 windows,
  and close_up.tests that the day's marker hides no bead.
- **All else that's drawn or laid out.** Page tests read pixels and figures for journals worked out
  by hand, and check that the lists, tables and close-up fit a phone. Red feathers need a contrast
  of 3 with their shade. In forced colors, test/high_contrast.py asks 3 of beads and 4.5 of words.
  test/steady_wheel.py checks that the wheel stays put, with scroll bars that take up room.
- **What goes into the proved functions, and the words that come out.** That includes today's moving
  on at midnight, the usual opening's date, the species' order and colors, and ordering by name.
  outlook_model.tests compares "This year" with a slow model, on 400 random journals.
- **Who's on the wheel.** That covers the first eight, her picks, the guest, and that the ranking
  uses the same "expected" as "This year".
- **Files, the form and removals.** That covers reading and writing CSV, the numbers and names in
  messages and questions, and erasing. It covers that the form has a line for every species, is
  brought up to date at the right times, and saves the right counts. journal_model.tests compares
  random runs of removals, files and logged days with a plain model.
- **Which names are one species,** that a saved journal is joined, and that picks follow.
  species_names.tests tries every pair of the seven apostrophes, three other marks and none.
- **Saving and Undo.** removal.tests compares the saved text after each Undo in a run of changes,
  and notebook.tests takes random runs of files, Undo, full storage and another tab's saves.
  test/two_tabs.py races changes in real tabs, and test/large_file.py saves while a file opens.
- **The pointer, touch and keys,** and the example above, which app.tests runs.

## Checking and building

    stet run --watch     # serves the page, and follows your edits
    stet test            # runs the tests, which need Chromium
    stet test --scripts  # also runs the scripts in test/, which need Python 3.10
    stet prove           # proves the claims
    stet release         # writes the site to site/dist

slow/races.py tries more races between tabs than those scripts have time for. Run it by hand after a
change to saving. It takes about two minutes, and prints nothing if all is well.

    stet build
    SITE=site/tmp/site python3 slow/races.py

## The code

It's all in site/src. The scripts in test/ and slow/ drive the built site, through test/chromium.py.

| Subject | Files |
|-|-|
| The journal | journal and its parts in journal/, species_names, date_limits, sample |
| Files and the form | spreadsheet, entry |
| Seasons | calendar, season, flock |
| A species' years | watched, median, openings for Rings, and stays, migration and outlook for Arrivals |
| Shapes and colors | spiral, rings, tilt, chart, pose, plumage, colors |
| Painting | paint, which lists each view's layers; paint_rings, paint_arrivals, ring_marks, dial, marks |
| State | notebook and its part notebook/saving, tab_lock, wall_clock, transfer, framing, viewing |
| Views | app, and the rest |
| What tests share | helpers builds journals, driving works the page, and pixels reads the canvas |

In the code, an *opening* is the first day of a year's own season, which Rings shows. A *stay* runs
from a year's first bird to its last, which Arrivals shows. A *turn* is a year of the spiral.

Spec functions, slow models and the positions that page tests work out are kept apart from the code
that they check, however alike they look, so that one slip can't change both.

Of Stet's parts it uses the look, data_table, undo, uploads, icons, dialog, toasts, tabs, menus and
MultiSelect. It leaves these that might have fit:

- zoomable and gestures, since a drag has to tilt the wheel, and it mustn't shrink to fit. The
  close-up magnifies the days instead.
- data_table for "This year", since that's a list of buttons in a fixed order, like the seasons. Nor
  is it used for "Remove a species", whose two lists have only a name and a button to a row.
- tooltips, since a day on the canvas isn't an element, and a tip would cover the feathers.
- shortcuts, since the only keys are the arrows, and those belong to the wheel while it has the
  focus.
- range_slider, since the window of years has a fixed width, and needs just one thumb.
