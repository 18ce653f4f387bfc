// Lets one tab at a time change what's saved. A busy tab sees storage as it was when it became
// busy, so reading it again just before a save isn't enough.
//
// The lock can reach a tab before its last holder's save does. So each holder takes the next
// number, and writes it twice when it's done: as a file, which all tabs see at once, and as a text,
// which travels behind the save. A tab whose text has caught up with the file has the save too.
import browser

// These are three separate things. Tabs of an older build use the same names, so they have to stay.
const lock_name = "turn"
const number_file_name = "turn"
const number_text_key = "turn"

// A crash can lose the text, so a tab doesn't wait for it for ever. README.md promises this limit.
const longest_wait = 2s
const time_between_looks = 50ms
const most_looks = longest_wait.ms() / time_between_looks.ms()

// Only this file can make one, so a function that asks for it can't be called without the lock.
pub type Lock { number: Int }

// Waits for the other tabs, and then does the work. Plain http has no locks, and nor does a page
// whose storage is blocked. There the work goes ahead without the browser's lock.
pub fn with_lock(work: fn(Lock)) {
  if not window.is_secure_context { return await follow_last_holder(work) }
  _ = await navigator.locks.request(lock_name, _ => follow_last_holder(work)) catch _ {
    await follow_last_holder(work)
  }
}

fn follow_last_holder(work: fn(Lock)) {
  last = await number_in_file()
  for _ in 0..most_looks {
    if number_in_text() >= last { break }
    await sleep(time_between_looks)
  }

  lock = Lock { number: last + 1 }
  work(lock)
  if Storage.set(:local, number_text_key, "{lock.number}") {
    _ = await Storage.set_file(number_file_name, File(["{lock.number}"], number_file_name))
  }
}

// These are 0 until a number has been written.
fn number_in_file() -> Int {
  :found(file) = await Storage.get_file(number_file_name) else return 0
  (await Files.read_text(file))?.to_int() else 0
}

fn number_in_text() -> Int { Storage.get(:local, number_text_key)?.to_int() else 0 }
