// Waits for a hold, unless the wait could never end.
//
// A request that has to wait first posts a notice, and then reads the others'. A circle is complete
// once its last notice is posted, so that request always sees it.
import io
import tasks
import ./deadlock { Waiter }
import ./giving_way { Turn }
import ./inheritance
import ./lock_folder
import ./notices
import ./queue
import ./records { Asker }
import ./reports { Reporter }
import ./rules { Hold }
import ./timeouts { time_left }

pub type Outcome = acquired(descriptor: i32) | timed_out | would_deadlock(others: List<Waiter>)

// A caller may take a lock while this request waits, so it looks again: soon at first, and then
// less often, since a deep chain takes a while to read.
const first_look = 5s
const slowest_look = 1m

// An exclusive request that was stopped may be continued, and then comes first again.
const look_past_stopped = 200ms

// A call's waiting, for however many locks. The timeout and the reporter both count from `started`.
pub type Wait {
  pub readonly folder: Path,
  pub readonly timeout: Duration,
  pub readonly started: MonotonicTime,
  pub readonly reporter: Reporter,
}

pub fn Wait.start(folder: Path, timeout: Duration, report_after: Duration) -> Wait {
  Wait {
    folder,
    timeout,
    started: Clock.monotonic(),
    reporter: Reporter.new(report_after, timeout),
  }
}

fn Wait.remaining(self) -> Duration { time_left(@timeout, @started) }

pub fn Wait.take_hold(edit self, wanted: Hold, asker: Asker, chain_lines: [Text]) -> Outcome {
  // The next lock's wait counts from the same moment.
  claim @timeout == old @timeout and @started == old @started

  claim before lock_folder.acquire(locks, hold, _) { locks == old @folder and hold == wanted }
  claim if succeeds {
    (result is :acquired(_)) == (lock_folder.acquire returned some(_))
  }

  // It only times out after it has tried or given way, and a wait has used up the time.
  claim if succeeds and result is :timed_out {
    (lock_folder.acquire returned none or Turn.give_way returned false)
      and has_run_out(old @timeout)
  }

  // It only tries the lock once those who were in line for it are gone, or it's done giving way.
  claim before queue.ahead_of(locks, hold) { locks == old @folder and hold == wanted }
  claim before lock_folder.acquire {
    last queue.Ahead.look returned :gone or last Turn.give_way returned true
  }

  // An exclusive request doesn't wait until it has asked for a place in line, and keeps it
  // meanwhile.
  claim before Wait.unless_deadlocked {
    queue.take_place(old @folder, wanted) returned _ and queue.Place.leave never called
  }

  // No wait for any lock, even a notice's, is longer than the timeout.
  claim before io.File.lock(_, patience, _) { patience <= max(old @timeout, 0s) }
  claim before io.Folder.lock(_, patience, _) { patience <= max(old @timeout, 0s) }
  claim never uses io.lock
  claim before Turn.give_way(timeout: patience) { patience <= max(old @timeout, 0s) }

  // It never waits for over a minute without looking again at what it and its callers hold.
  claim before lock_folder.acquire(timeout: patience) {
    patience <= 1m and after lock_folder.acquire returned _ { inheritance.as_waiter returned _ }
  }

  claim before Turn.give_way(timeout: patience) {
    patience <= 1m and after Turn.give_way returned _ { inheritance.as_waiter returned _ }
  }

  // All its waiting is done by `unless_deadlocked`, for the request as it last found it.
  claim never uses lock_folder.acquire except [Wait.try_at_once, Wait.unless_deadlocked]
  claim before Wait.unless_deadlocked(wait, own, _) {
    wait.folder == old @folder and last inheritance.as_waiter(old @folder, wanted, _) returned own
  }

  claim if succeeds and result is :would_deadlock(circle) {
    last find_deadlock returned some(circle)
  }

  var turn = Turn.new(@folder, wanted)
  if @try_at_once(wanted, chain_lines, edit turn) is some(descriptor) {
    return :acquired(descriptor)
  }

  if @remaining() == 0s {
    @reporter.note_timeout(@folder, wanted, turn.places_ahead())
    return :timed_out
  }

  place = queue.take_place(@folder, wanted)
  places: List<Text> = if place is some(own) { [own.name] } else { turn.places_ahead() }
  record = records.post_wait(@folder, wanted, asker, places)
  outcome = if place is some(own) {
    tasks.cancel_when(() => @until_outcome(wanted, chain_lines, edit turn), () => own.keep())
  } else {
    @until_outcome(wanted, chain_lines, edit turn)
  }

  record.end_wait(@folder)
  if outcome is :timed_out { @reporter.note_timeout(@folder, wanted, turn.places_ahead()) }
  if take place is some(own) { own.leave() }
  outcome
}

// Returns the hold's descriptor, if it can be had without waiting.
fn Wait.try_at_once(self, wanted: Hold, chain_lines: [Text], edit turn: Turn) -> i32? {
  claim before lock_folder.acquire(timeout: patience) { patience == 0s }
  claim before Turn.give_way(timeout: patience) { patience == 0s }

  may_try = turn.is_first()
    or turn.give_way(@folder, inheritance.as_waiter(@folder, wanted, chain_lines), 0s)
  if may_try { lock_folder.acquire(@folder, wanted, 0s) } else { none }
}

// Starts again, with a new notice, each time that the request's holds have changed.
fn Wait.until_outcome(edit self, wanted: Hold, chain_lines: [Text], edit turn: Turn) -> Outcome {
  while @remaining() > 0s {
    own = inheritance.as_waiter(@folder, wanted, chain_lines)
    if @unless_deadlocked(own, edit turn) is some(outcome) { return outcome }
  }

  :timed_out
}

// Posts a notice, and only waits if that closes no circle. Returns none if what the request holds
// is no longer as `own` says.
fn Wait.unless_deadlocked(edit self, own: Waiter, edit turn: Turn) -> Outcome? {
  claim if succeeds {
    (result is some(:acquired(_))) == (lock_folder.acquire returned some(_))
  }

  claim if succeeds and result is some(:timed_out) { has_run_out(old @timeout) }
  claim if succeeds and result is some(:would_deadlock(circle)) {
    last find_deadlock returned some(circle)
  }

  // It only waits if it holds nothing, or if its notice is up and its latest search found no
  // circle.
  claim before lock_folder.acquire { own.held.is_empty() or is_cleared(old @folder, own) }
  claim before Turn.give_way(_, locks, waiter, _) {
    locks == old @folder and waiter == own and (own.held.is_empty() or is_cleared(old @folder, own))
  }

  // It only goes on waiting if it holds just what it did then.
  claim before lock_folder.acquire {
    every inheritance.as_waiter returned now { now.held == own.held }
  }

  // It searches among all the notices that it has read, and reads them only after posting its own.
  claim before notices.Survey.update { notices.post(old @folder, own) returned _ }
  claim before find_deadlock(waiter, others) {
    notices.Survey.update(_, old @folder, waiter) returned _
      and (last notices.Survey.waiters returned others or last notices.read_all returned others)
  }

  // Nobody can be waiting for a request that holds nothing.
  if own.held.is_empty() { return @until_holds_change(own, edit turn) }

  notice = notices.post(@folder, own)
  var survey = notices.Survey.new()
  _ = survey.update(@folder, own)
  if find_deadlock(own, survey.waiters()) is not none {
    // Several requests may have seen the circle at once. They look again, one at a time, so that
    // only one of them is refused.
    _one_at_a_time = notices.lock_boards(survey.boards, @remaining()) else {
      notice.withdraw()
      return :timed_out
    }

    if find_deadlock(own, notices.read_all(survey.boards)) is some(circle) {
      notice.withdraw()
      return :would_deadlock(circle)
    }
  }

  outcome = @until_holds_change(own, edit turn)
  notice.withdraw()
  outcome
}

// Only this search can get a request refused. Giving way has its own.
fn find_deadlock(own: Waiter, others: [Waiter]) -> List<Waiter>? {
  claim result == deadlock.circle(own, others)

  deadlock.circle(own, others)
}

spec fn has_run_out(timeout: Duration) -> Bool {
  time_left(timeout, _) returned 0s or notices.lock_boards returned none
}

spec fn is_cleared(folder: Path, own: Waiter) -> Bool {
  notices.post(folder, own) returned _
    and notices.Notice.withdraw never called
    and last find_deadlock(own, _) returned none
}

// Waits a while at a time, and in between makes any report that's due. Returns none if what the
// request holds is no longer as `own` says.
fn Wait.until_holds_change(edit self, own: Waiter, edit turn: Turn) -> Outcome? {
  wanted = own.wanted.hold
  loop {
    until_look = max(first_look, min(Clock.monotonic() - @started, slowest_look))
    patience = min(min(until_look, @reporter.time_until_due(@started)), @remaining())
    if @give_way_then_lock(own, edit turn, patience) is some(descriptor) {
      return :acquired(descriptor)
    }

    // The lock may come free during a report, so it's tried again even if that used up the time.
    has_reported = @reporter.report_if_due(@folder, wanted, turn.places_ahead(), @started)
    if not has_reported and @remaining() == 0s { return :timed_out }
    if inheritance.as_waiter(@folder, wanted, own.chain_lines).held != own.held { return none }
  }
}

// Returns the hold's descriptor. Returns none once its patience has run out, and may do so sooner.
fn Wait.give_way_then_lock(self, own: Waiter, edit turn: Turn, patience: Duration) -> i32? {
  began = Clock.monotonic()
  if not turn.give_way(@folder, own, patience) { return none }

  is_first = turn.is_first()
  left = time_left(patience, began)
  for_lock = if is_first { left } else { min(left, look_past_stopped) }
  lock_folder.acquire(@folder, own.wanted.hold, for_lock)
}
