// Waits for a hold, unless the wait could never end.
//
// A request that has to wait first posts a notice in the folder `waiting`, and then reads the
// others'. A circle is complete once its last notice is posted, so that request always sees it.
import codec
import io
import json
import ./deadlock { Waiter }
import ./lock_folder

pub type Outcome = acquired | timed_out | would_deadlock(others: List<Waiter>)

pub fn take_turn(folder: Path, own: Waiter, timeout: Duration) -> Outcome {
  claim if succeeds and result is :acquired { lock_folder.acquire(hold: own.wanted) returned true }

  if lock_folder.acquire(folder, own.wanted, 0s) { return :acquired }
  if timeout == 0s { return :timed_out }

  // Nobody can be waiting for a request that holds nothing.
  if own.held.is_empty() { return wait(folder, own, timeout) }

  notices: Path = "{folder}/waiting"
  io.make_folders(notices, durable: false)
  name = codec.hex(Random.bytes(16))

  // The lock shows that the notice's writer is alive. It comes first, so that a notice with
  // contents and no lock is sure to be stale.
  notice = io.create_new("{notices}/{name}", none)
  notice.lock()
  notice.add(json.encode(own))

  if deadlock.circle(own, other_waiters(notices, name)) is not none {
    // Several requests may have seen the circle at once. They look again, one at a time, so that
    // only one of them is refused.
    _one_at_a_time = io.lock("{notices}/")
    if deadlock.circle(own, other_waiters(notices, name)) is some(others) {
      io.remove("{notices}/{name}", durable: false)
      return :would_deadlock(others)
    }
  }

  outcome = wait(folder, own, timeout)
  io.remove("{notices}/{name}", durable: false)
  notice.close()
  outcome
}

fn wait(folder: Path, own: Waiter, timeout: Duration) -> Outcome {
  if lock_folder.acquire(folder, own.wanted, timeout) { :acquired } else { :timed_out }
}

// All the names are listed before any is read. So these requests were all there at one moment, and
// a circle among them is a real one.
fn other_waiters(notices: Path, own_name: Str) -> List<Waiter> {
  io.list_names(notices)
    .filter(name => name != own_name)
    .filter_map(name => read_notice("{notices}/{name}"))
}

// Returns none, and removes the notice, if its writer was killed.
fn read_notice(path: Path) -> Waiter? {
  notice = io.open(path) catch io.Error { reason: :missing, .. } { return none }
  notice.lock(0s, shared: true) catch io.Error { reason: :busy, .. } {
    // If it's only partly written, its writer has yet to read the notices, and will see ours.
    contents = notice.read_all() catch io.Error { reason: :changed, .. } { return none }
    return json.try_decode<Waiter>(try contents.utf8())
  }

  if notice.size() > 0 { io.remove(path, durable: false) }
  none
}
