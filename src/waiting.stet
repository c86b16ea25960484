// Waits for a hold, unless the wait could never end.
//
// A request that has to wait first posts a notice, and then reads the others'. A circle is complete
// once its last notice is posted, so that request always sees it.
import io
import ./deadlock { Waiter }
import ./inheritance
import ./lock_folder { time_left }
import ./notices
import ./rules { Hold }

pub type Outcome = acquired | timed_out | would_deadlock(others: List<Waiter>)

pub fn take_turn(folder: Path, wanted: Hold, chain_lines: [Text], timeout: Duration) -> Outcome {
  claim before lock_folder.acquire(locks, hold, _) { locks == folder and hold == wanted }
  claim if succeeds { (result is :acquired) == (lock_folder.acquire returned true) }

  // No wait for any lock, even a notice's, is longer than the timeout.
  claim before io.File.lock(_, patience, _) { patience <= max(timeout, 0s) }
  claim before io.Folder.lock(_, patience, _) { patience <= max(timeout, 0s) }
  claim before io.lock(_, patience, _) { patience <= max(timeout, 0s) }

  // It never waits for over a minute without looking again at what it and its callers hold.
  claim before lock_folder.acquire(_, _, patience) {
    patience <= 1m and after lock_folder.acquire returned _ { inheritance.as_waiter returned _ }
  }

  // It only waits if it holds nothing, or if its notice is up and its latest search found no
  // circle.
  claim before lock_folder.acquire(_, _, patience) {
    patience == 0s or any inheritance.as_waiter(locks, hold, _) returned own {
      locks == folder and hold == wanted and (own.held.is_empty() or is_cleared(folder, own))
    }
  }

  // It searches among all the notices that it has read, and reads them only after posting its own.
  claim before deadlock.circle(own, others) {
    notices.post(folder, own) returned some(_) and last notices.Notice.others returned others
  }

  claim if succeeds and result is :would_deadlock(circle) {
    last deadlock.circle returned some(circle)
  }

  started = Clock.monotonic()
  if lock_folder.acquire(folder, wanted, 0s) { return :acquired }
  if timeout == 0s { return :timed_out }

  // Nobody can be waiting for a request that holds nothing.
  own = inheritance.as_waiter(folder, wanted, chain_lines)
  if own.held.is_empty() { return wait(folder, wanted, time_left(timeout, started)) }

  notice = notices.post(folder, own, time_left(timeout, started)) else return :timed_out
  (boards, others) = notice.survey(own)
  if deadlock.circle(own, others) is not none {
    // Several requests may have seen the circle at once. They look again, one at a time, so that
    // only one of them is refused.
    _one_at_a_time = notices.lock_boards(boards, time_left(timeout, started)) else {
      notice.withdraw()
      return :timed_out
    }

    if deadlock.circle(own, notice.others(boards)) is some(circle) {
      notice.withdraw()
      return :would_deadlock(circle)
    }
  }

  outcome = wait(folder, wanted, time_left(timeout, started))
  notice.withdraw()
  outcome
}

spec fn is_cleared(folder: Path, own: Waiter) -> Bool {
  notices.post(folder, own) returned some(_)
    and notices.Notice.withdraw never called
    and last deadlock.circle(own, _) returned none
}

fn wait(folder: Path, wanted: Hold, timeout: Duration) -> Outcome {
  if lock_folder.acquire(folder, wanted, timeout) { :acquired } else { :timed_out }
}
