// Has a shared request wait behind the exclusive ones that came first, unless that would hang.
//
// Giving way never counts towards a deadlock, so it gets nobody refused. Instead the request that
// gives way keeps watching the notices, and goes ahead as soon as it finds itself in a circle.
import tasks
import ./deadlock { Waiter }
import ./notices { Survey }
import ./queue
import ./rules { Hold }
import ./timeouts { time_left }

const quickest_look = 50ms
const slowest_look = 1s
const delay_per_notice = 1ms

pub type Turn { ahead: queue.Ahead, survey: Survey }

pub fn Turn.new(folder: Path, wanted: Hold) -> Turn {
  Turn { ahead: queue.ahead_of(folder, wanted), survey: Survey.new() }
}

// Once it is, it stays so. It always is for an exclusive request.
pub fn Turn.is_first(edit self) -> Bool { @ahead.look() is :gone }

// The places that it found in line, less those that it has seen go.
pub fn Turn.places_ahead(self) -> List<Text> { @ahead.names.map(name => copy name[..]) }

// Waits until the request may try its lock. Returns false if the time runs out.
pub fn Turn.give_way(edit self, folder: Path, own: Waiter, timeout: Duration) -> Bool {
  // It goes ahead exactly when it finds nobody waiting ahead of it, a circle, or no way to look for
  // one.
  claim if succeeds {
    result
      == (not (last queue.Ahead.look returned :waiting)
        or last deadlock.is_in_circle_if_giving_way(own, _) returned true
        or last notices.can_post(folder) returned false)
  }

  claim if succeeds { queue.Ahead.look returned _ }
  claim if succeeds and not result { last time_left(timeout, _) returned 0s }

  // It never gives way, for any time, until it has looked for a circle.
  claim before pause(_, _) { has_looked(own) }
  claim if succeeds and not result { has_looked(own) }
  claim before deadlock.is_in_circle_if_giving_way(_, others) {
    Survey.update(_, folder, own) returned _ and last Survey.waiters returned others
  }

  started = Clock.monotonic()
  var has_searched = false
  while @ahead.look() is :waiting {
    // Nobody can be waiting for a request that holds nothing.
    if not own.held.is_empty() and might_hang(edit @survey, folder, own, has_searched) {
      return true
    }

    has_searched = true
    remaining = time_left(timeout, started)
    if remaining == 0s { return false }
    pause(@survey.size(), remaining)
  }

  true
}

// It looks less often in a crowd, where everyone lists everyone's notices.
fn pause(notice_count: Size, remaining: Duration) {
  until_look = min(quickest_look + delay_per_notice * notice_count, slowest_look)
  _ = tasks.sleep(min(until_look, remaining))
}

spec fn has_looked(own: Waiter) -> Bool {
  own.held.is_empty() or last deadlock.is_in_circle_if_giving_way(own, _) returned false
}

// `has_searched` says that this survey showed no circle last time. Only a new notice can close one.
fn might_hang(edit survey: Survey, folder: Path, own: Waiter, has_searched: Bool) -> Bool {
  // It couldn't wait safely without the notices, and giving way mustn't make it fail.
  if not notices.can_post(folder) { return true }

  has_news = survey.update(folder, own)
  if has_searched and not has_news { return false }
  if not deadlock.is_in_circle_if_giving_way(own, survey.waiters()) { return false }

  // Some of those may have been killed since they were read.
  survey = Survey.new()
  _ = survey.update(folder, own)
  deadlock.is_in_circle_if_giving_way(own, survey.waiters())
}
