// How to read the wheel, and what a spreadsheet has to look like.
import widgets/dialog

pub type Topic = wheel | files

pub view Help(topic: Topic, on.close) {
  <dialog.Dialog aria-label="How it works" class="help" on.close={on.close()}>
    <h2 tabindex="-1" autofocus={topic == :wheel}>"Reading the wheel"</h2>
    <p>
      "Each turn is a year, with the oldest in the middle. Point toward a bird's name to light it, "
      "and click to keep that bird and that day. Its season is the shortest run of days that holds "
      "your chosen share of all the birds counted. In a small window the wheel scrolls, so that a "
      "gap still looks different from a zero."
    </p>
    <p>
      "In the rings, each year gets a season of its own. It's early or late by how its first day "
      "compares with the usual opening, at the dashed line. That's the median of the first days of "
      "all the years that can be judged."
    </p>
    <p>
      "A year is too little watched if one break took over half of the season, or you watched under a "
      "tenth of it. So is one where you missed all eight days before it opened, or where one break "
      "took over half of the wait since the season's first day, and more than seven days of it."
    </p>
    <h2>"First birds, last birds, and who's due"</h2>
    <p>
      "Arrivals shades each year from its first sighting to its last, and marks today on the rim. Its "
      "years are those of the rings at 90%, whatever the slider says. A bird whose 90% season is over "
      "270 days is here all year, and has no firsts or lasts."
    </p>
    <p>
      "A first is sure unless you saw the bird in the 21 days before it, or missed eight of them in a "
      "row. So is a last, by the 21 days after it. A sure end is a dot. Any other is an arrowhead, "
      "and reads “by”, “or later” or, for this year's last, “so far”. The usual first, at the dashed "
      "line, and the usual last are the medians of the sure ones in past years."
    </p>
    <p>
      "A bird is expected if it has a usual first, and came in at least half of the past years when "
      "you watched at all. It's due on that day, and then overdue for up to 30 days, so long as a "
      "first today would be sure. Otherwise it “was due”. Expected birds get the wheel's places "
      "first, until you pick your own. Choose any bird in “This year” to light it."
    </p>
    <h2>"Birds that you don't follow"</h2>
    <p>
      "“Remove a species”, in the More menu, takes away all of a bird's counts, and its days stay "
      "watched. This browser remembers the name, so the files that you open leave that bird out, "
      "and say so."
    </p>
    <p>
      "“Allow again”, in the same place, lets files bring the bird in, but restores no counts. "
      "Logging it by hand allows it too, and erasing your journal clears the list. Until you reload, "
      "Undo takes back any of these, the counts and the list together."
    </p>
    <h2>"Bringing your own counts"</h2>
    <p>"Open a CSV file, or drop it on the page, in either of these shapes."</p>
    <div class="shapes" tabindex="-1" autofocus={topic == :files}>
      <pre>"Date,Rufous,Anna's\n2024-03-01,2,1\n2024-03-02,0,0\n2024-03-03,,"</pre>
      <pre>"Date,Species,Count\n2024-03-01,Rufous,2\n2024-03-01,Anna's,1\n2024-03-02,,0"</pre>
    </div>
    <p>
      "Both say that you saw nothing on March 2, and didn't watch on March 3. A file changes only "
      "the counts that it gives. Each one, even a zero, replaces yours for that species and day. A "
      "blank, or a zero with no species, takes nothing away."
    </p>
    <footer><button on.click={on.close()}>"Close"</button></footer>
  </dialog.Dialog>
}
