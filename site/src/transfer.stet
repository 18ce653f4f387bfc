// Brings spreadsheets into the journal, and hands the journal out as one.
import browser
import widgets/toasts
import ./notebook
import ./spreadsheet { BadFile, read_journal, write_journal }
import ./tab_lock { Lock }
import ./wall_clock

// Why each of the latest files was refused.
pub var refusals = List<Text>()

pub action open_files(files: List<File>) {
  queue if running

  @refusals = []
  for file in files {
    text = await Files.read_text(file)
    await notebook.while_locked(lock => take_in(lock, text) catch problem {
      @refusals.push("Nothing was taken from {Files.name(file)}. {problem.message}")
    })
  }
}

fn take_in(lock: Lock, contents: Text?) {
  text = contents else fail BadFile { message: "Save it as CSV in UTF-8 first." }
  before = notebook.own
  found = read_journal(text, before.species(), wall_clock.today())
  notebook.apply_file(lock, found)
  changed = notebook.own.counts_changed_since(before)
  days = found.days.size.with_noun("day", "days")
  overlap = if changed == 0 {
    ""
  } else {
    ", changing {changed.with_noun("count", "counts")} that you had"
  }

  left_out = before.left_out_of(found)
  ending = if left_out.is_empty() { "" } else { " Left out {left_out.join(", ")}." }
  toasts.show("Read {days}{overlap}.{ending}", kind: :success)
}

pub fn dismiss_refusals() { @refusals = [] }

pub fn download_journal() {
  name = if notebook.is_sample { "sample-journal.csv" } else { "bird-journal.csv" }
  Files.download(File([write_journal(notebook.shown)], name))
}
