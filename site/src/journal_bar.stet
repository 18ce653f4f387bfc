// Says whose journal is on the wheel, and has the buttons that change it.
import icons { Icon }
import widgets/dialog
import widgets/menus
import ./notebook

action erase() {
  skip if running

  detail = "Every day that you've logged in this browser will go."
  if await dialog.confirm(
    "Erase your journal?",
    detail: detail,
    accept: "Erase",
    is_destructive: true,
  ) {
    notebook.erase()
  }
}

pub view JournalBar(on.log) {
  watched = notebook.shown.days.size.with_noun("day", "days")

  <section aria-label="Journal">
    <div class="row">
      <button class="primary small" on.click={on.log()}>"Log a day"</button>
      if notebook.can_undo {
        <button class="ghost small" on.click={notebook.undo_change()}>"Undo"</button>
      }
      <menus.Menu aria-label="More" class="ghost icon small end">
        view label() { <Icon name={icons.ellipsis}/> }
        <menus.MenuItem disabled={notebook.is_sample} on.click={erase()}>
          "Erase my journal"
        </menus.MenuItem>
      </menus.Menu>
    </div>
    <small class="whose muted">
      if notebook.is_sample {
        "This is a made-up yard, with {watched} watched."
      } else {
        "Your journal, with {watched} watched. It stays in this browser."
      }
    </small>
    if notebook.is_unreadable {
      <p role="alert" class="alert warning">
        "The journal saved in this browser couldn't be read."
      </p>
    }
  </section>
}
