// Lets one tab at a time change what's saved. A busy tab sees storage as it was when it became
// busy, so reading it again just before a save isn't enough.
import browser

// Only this file can make one, so a function that asks for it can't be called out of turn.
pub type Turn { number: Int }

// Waits for the other tabs' turns, and then does the work. Plain http has no locks, and nor does a
// page whose storage is blocked. There the work goes ahead without one.
pub fn take_turn(work: fn(Turn)) {
  if not window.is_secure_context { return await follow_last_turn(work) }
  _ = await navigator.locks.request("turn", _ => follow_last_turn(work)) catch _ {
    await follow_last_turn(work)
  }
}

// The lock can reach a tab before the last turn's save does. So each turn ends by writing its
// number as a text, which travels behind the save, and as a file, which all tabs see at once.
fn follow_last_turn(work: fn(Turn)) {
  last = await last_number()

  // A crash can lose the text, so this doesn't wait for ever.
  for _ in 0..40 {
    if heard_number() >= last { break }
    await sleep(50ms)
  }

  turn = Turn { number: last + 1 }
  work(turn)
  if Storage.set(:local, "turn", "{turn.number}") {
    _ = await Storage.set_file("turn", File(["{turn.number}"], "turn"))
  }
}

// These are 0 until a turn has been recorded.
fn last_number() -> Int {
  :found(file) = await Storage.get_file("turn") else return 0
  (await Files.read_text(file))?.to_int() else 0
}

fn heard_number() -> Int { Storage.get(:local, "turn")?.to_int() else 0 }
