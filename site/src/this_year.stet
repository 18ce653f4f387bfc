// Every species in the journal, and whether it's due, has come or is always here.
import ./bird_row { BirdRow }
import ./framing
import ./outlook { Outlook }
import ./viewing

pub view ThisYear() {
  <section class="this-year" aria-label="This year">
    <h2>"This year"</h2>
    <ul>
      for outlook in framing.outlooks {
        <li><OutlookRow outlook={outlook}/></li>
      }
    </ul>
    if framing.outlooks.is_empty() {
      <p class="muted">"No birds yet. Each one that you count will be listed here."</p>
    }
  </section>
}

view OutlookRow(outlook: Outlook) {
  live hue = viewing.birds.first_where(bird => bird.name == outlook.name)?.hue

  <BirdRow
    class="outlook"
    name={outlook.name}
    hue={@hue}
    is_lit={viewing.lit_bird?.name == outlook.name}
    aria-description={outlook.status.label()}
  >
    <span class="news" class.overdue={outlook.status is :overdue(_, _)}>
      {outlook.status.label()}
    </span>
  </BirdRow>
}
