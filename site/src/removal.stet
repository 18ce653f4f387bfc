// The dialog in which a species is removed from the journal, or allowed again.
import widgets/dialog
import ./notebook
import ./species_names { alphabetical }

action remove(species: Text) {
  skip if running

  notebook.catch_up()
  days = notebook.own.days_with(species).with_noun("day", "days")
  if await dialog.confirm(
    "Remove {species}?",
    detail: "Its counts on {days} will go.",
    accept: "Remove",
    is_destructive: true,
  ) {
    notebook.remove(species)
  }
}

pub view RemovalDialog(on.close) {
  live kept = alphabetical(notebook.own.species())
  live removed = alphabetical(notebook.own.removed)

  <dialog.Dialog aria-label="Remove a species" class="removal" on.close={on.close()}>
    // This takes the focus when the row that had it goes.
    <div class="lists" tabindex="-1">
      <h2 tabindex="-1" autofocus>"Remove a species"</h2>
      <p class="muted">"Its counts go, and the files that you open won't bring it back."</p>
      <ul class="kept" aria-label="Your species">
        for name in @kept {
          <li>
            <span>{name}</span>
            <button class="small" aria-label="Remove {name}" on.click={remove(name)}>
              "Remove"
            </button>
          </li>
        }
      </ul>
      if @kept.is_empty() { <p>"Your journal has no birds."</p> }
      if not @removed.is_empty() {
        <h3>"Removed"</h3>
        <p class="muted">"Allowing a bird again lets files bring it in, but restores no counts."</p>
        <ul class="removed" aria-label="Removed species">
          for name in @removed {
            <li>
              <span>{name}</span>
              <button
                class="small"
                aria-label="Allow again: {name}"
                on.click={notebook.allow(name)}
              >
                "Allow again"
              </button>
            </li>
          }
        </ul>
      }
    </div>
    <footer><button on.click={on.close()}>"Close"</button></footer>
  </dialog.Dialog>
}
