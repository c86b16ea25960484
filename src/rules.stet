// Decides what a script may take, given what its chain of callers holds.
//
// Each lock is a ladder of files. A chain's first hold locks the file at level 0, and each reentry
// locks the next one up. So a child never competes for a file that its callers have locked, while
// all the children of one hold compete for the same file.
import json { Json }
import ./ranking { Ranking }

pub type Mode = shared | exclusive
pub data Hold { lock: Text, level: Size, mode: Mode }
pub Hold is Json

pub type Refusal =
  | undeclared
  | out_of_rank(held: Text)
  | exclusive_beneath_shared
  | unsupported(Hold)

// Whether the kernel would keep one of these waiting for the other.
pub fn Hold.conflicts_with(self, other: Hold) -> Bool {
  @lock == other.lock
    and @level == other.level
    and (@mode is :exclusive or other.mode is :exclusive)
}

// A reentry only excludes the other children of one hold. It means nothing unless that hold is
// there too, and is exclusive if the reentry is.
pub fn Hold.is_supported_by(self, held: [Hold]) -> Bool {
  @level == 0 or held.any(outer => {
    outer.lock == @lock
      and outer.level == @level - 1
      and (outer.mode is :exclusive or @mode is :shared)
  })
}

pub spec fn is_unbroken(held: [Hold]) -> Bool {
  every hold in held { hold.is_supported_by(held) }
}

spec fn is_listed_before(locks: [Text], earlier: Text, later: Text) -> Bool {
  locks.find(earlier) is some(i) and locks.find(later) is some(j) and i < j
}

spec fn is_allowed(locks: [Text], held: [Hold], lock: Text, mode: Mode) -> Bool {
  if any hold in held { hold.lock == lock } {
    locks.has(lock)
      and (mode is :shared or every hold in held { hold.lock != lock or hold.mode is :exclusive })
  } else {
    locks.has(lock) and every hold in held { is_listed_before(locks, hold.lock, lock) }
  }
}

// Returns the hold to wait for, or fails with a Refusal.
pub fn decide(ranking: Ranking, held: [Hold], lock: Text, mode: Mode) -> Hold {
  claim succeeds == (is_unbroken(held) and is_allowed(ranking.locks, held, lock, mode))
  claim if succeeds {
    result.lock == lock and result.mode == mode and result.is_supported_by(held)
  }

  // A child never waits for a file that its callers have locked.
  claim if succeeds {
    every hold in held { hold.lock != lock or hold.level < result.level }
  }

  for hold in held {
    if not hold.is_supported_by(held) { fail Refusal.unsupported(hold) }
  }

  rank = ranking.rank(lock) else fail Refusal.undeclared
  level = next_level(held, lock)
  if level == 0 {
    for hold in held {
      is_earlier = ranking.rank(hold.lock) is some(held_rank) and held_rank < rank
      if not is_earlier { fail Refusal.out_of_rank(hold.lock) }
    }
  } else if mode is :exclusive and held.any(hold => hold.lock == lock and hold.mode is :shared) {
    fail Refusal.exclusive_beneath_shared
  }

  Hold { lock, level, mode }
}

pub data Refused { lock: Text, reason: Refusal }

// Returns the hold to wait for on each lock, or fails with the first that's Refused.
pub fn decide_all(ranking: Ranking, held: [Hold], locks: [Text], mode: Mode) -> List<Hold> {
  claim succeeds == every lock in locks {
    is_unbroken(held) and is_allowed(ranking.locks, held, lock, mode)
  }

  claim if succeeds {
    result.size == locks.size and every i in 0..locks.size {
      result[i].lock == locks[i] and result[i].mode == mode and result[i].is_supported_by(held)
    }
  }

  // It never waits for a file that its callers have locked.
  claim if succeeds {
    every wanted in result {
      every hold in held { hold.lock != wanted.lock or hold.level < wanted.level }
    }
  }

  var holds = List<Hold>()
  for lock in locks {
    holds.push(decide(ranking, held, lock, mode) catch reason { fail Refused { lock, reason } })
  }

  holds
}

fn next_level(held: [Hold], lock: Text) -> Size {
  claim every hold in held { hold.lock != lock or hold.level < result }
  claim result == 0 or any hold in held { hold.lock == lock and hold.level == result - 1 }

  var level: Size = 0
  for hold in held {
    if hold.lock == lock { level = max(level, hold.level + 1) }
  }

  level
}

// Siblings inherit the same holds. If either wants the lock exclusively, they wait for one file.
pub proof fn siblings_take_turns(ranking: Ranking, held: [Hold], lock: Text, mode: Mode) {
  claim if decide(ranking, held, lock, :exclusive) returns first {
    if decide(ranking, held, lock, mode) returns second { first.conflicts_with(second) }
  }
}

// Take any two scripts that have the same lock, at least one of them exclusively. Call the deeper
// hold `inner`, and its chain `held`. That chain conflicts with the other script's hold. So the
// kernel only lets both in if the other's hold is the very one that this chain inherited.
pub proof fn only_a_caller_can_hold_the_same_lock(held: [Hold], inner: Hold, other: Hold) {
  require is_unbroken(held) and held.has(inner)
  require other.lock == inner.lock and other.level <= inner.level
  require inner.mode is :exclusive or other.mode is :exclusive
  claim any hold in held { hold.conflicts_with(other) }
  decreases inner.level

  if other.level < inner.level {
    exclusive = Hold { ..inner, level: inner.level - 1, mode: :exclusive }
    outer = if held.has(exclusive) { exclusive } else { Hold { ..exclusive, mode: :shared } }
    only_a_caller_can_hold_the_same_lock(held, outer, other)
  }
}
