// How to read the wheel, and what a spreadsheet has to look like.
import widgets/dialog

pub view Help(on.close) {
  <dialog.Dialog aria-label="How it works" class="help" on.close={on.close()}>
    <h2 tabindex="-1" autofocus>"Reading the wheel"</h2>
    <p>
      "Each turn is a year, with the oldest in the middle. Point toward a bird's name to light it, "
      "and click to keep that bird and that day. Its season is the shortest run of days that holds "
      "your chosen share of all the birds counted. In a small window the wheel scrolls, so that a "
      "gap still looks different from a zero."
    </p>
    <p>
      "In the rings, each year gets a season of its own. It's early or late by how its first day "
      "compares with the usual opening, at the dashed line. That's the median of the first days of "
      "all the years that can be judged."
    </p>
    <p>
      "A year is too little watched if one break took over half of the season, or you watched under a "
      "tenth of it. So is one where you missed all eight days before it opened, or where one break "
      "took over half of the wait since the season's first day, and more than seven days of it."
    </p>
    <h2>"Bringing your own counts"</h2>
    <p>"Open a CSV file, or drop it on the page, in either of these shapes."</p>
    <div class="shapes">
      <pre>"Date,Rufous,Anna's\n2024-03-01,2,1\n2024-03-02,0,0\n2024-03-03,,"</pre>
      <pre>"Date,Species,Count\n2024-03-01,Rufous,2\n2024-03-01,Anna's,1\n2024-03-02,,0"</pre>
    </div>
    <p>
      "Both say that you saw nothing on March 2, and didn't watch on March 3. A file changes only "
      "the counts that it gives. Each one, even a zero, replaces yours for that species and day. A "
      "blank, or a zero with no species, takes nothing away."
    </p>
    <footer><button on.click={on.close()}>"Close"</button></footer>
  </dialog.Dialog>
}
