// Says whose journal is on the wheel, and has the buttons that change it.
import icons { Icon }
import uploads
import widgets/dialog
import widgets/menus
import ./help { Help, Topic }
import ./notebook
import ./removal { RemovalDialog }
import ./transfer

action erase() {
  skip if running

  detail = "Every day that you've logged in this browser will go."
  if await dialog.confirm(
    "Erase your journal?",
    detail: detail,
    accept: "Erase",
    is_destructive: true,
  ) {
    notebook.erase()
  }
}

pub view JournalBar(on.log) {
  var help_topic: Topic? = none
  var is_removing = false

  watched = notebook.shown.days.size.with_noun("day", "days")

  <section aria-label="Journal">
    <div class="row">
      <button class="primary small" on.click={on.log()}>"Log a day"</button>
      <uploads.FileButton
        class="small"
        accept=".csv,.tsv,.txt"
        on.files={transfer.open_files(value)}
      >
        "Open a CSV"
      </uploads.FileButton>
      if notebook.can_undo {
        <button class="ghost small" on.click={notebook.undo_change()}>"Undo"</button>
      }
      <button
        class="ghost icon small end"
        aria-label="How it works"
        on.click={@help_topic = :wheel}
      >
        <Icon name={icons.info}/>
      </button>
      <menus.Menu aria-label="More" class="ghost icon small">
        view label() { <Icon name={icons.ellipsis}/> }
        <menus.MenuItem on.click={transfer.download_journal()}>"Download as CSV"</menus.MenuItem>
        <menus.MenuItem disabled={notebook.is_sample} on.click={@is_removing = true}>
          "Remove a species"
        </menus.MenuItem>
        <menus.MenuItem disabled={notebook.is_sample} on.click={erase()}>
          "Erase my journal"
        </menus.MenuItem>
      </menus.Menu>
    </div>
    <small class="whose muted">
      if notebook.is_sample {
        "This is a made-up yard, with {watched} watched."
      } else if notebook.is_unsaved {
        <span class="danger">
          "This browser couldn't save your journal. Download it before you leave."
        </span>
      } else {
        "Your journal, with {watched} watched. It stays in this browser."
      }
    </small>
    if notebook.is_unreadable {
      <p role="alert" class="alert warning">
        "The journal saved in this browser couldn't be read."
      </p>
    }
    if not transfer.refusals.is_empty() {
      <div role="alert" class="alert danger refusals">
        for index, refusal in transfer.refusals key index { <p>{refusal}</p> }
        <div class="row">
          <button class="small" on.click={@help_topic = :files}>"See an example"</button>
          <button class="ghost small" on.click={transfer.dismiss_refusals()}>"Dismiss"</button>
        </div>
      </div>
    }
    if @help_topic is some(topic) { <Help topic={topic} on.close={@help_topic = none}/> }
    if @is_removing { <RemovalDialog on.close={@is_removing = false}/> }
  </section>
}
