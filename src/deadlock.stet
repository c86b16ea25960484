// Finds requests that would wait for each other forever.
//
// The ranking alone can't rule that out, since a held lock may be reentered beneath a later one.
// Inside a hold on a, one child may reenter a and ask for b, while its sibling takes b and reenters
// a. Nor does any ranking cover two folders of locks.
part proofs/deadlock

import json { Json }
import ./file_id { FileId }
import ./rules { Hold }

// A hold, and the folder of locks that it's in.
pub data PlacedHold { folder: FileId, hold: Hold }

// A request that has to wait. Its callers' holds, in any folder, can't end while it does.
// `other_folders` has the paths of those folders, apart from the one that it waits in.
pub data Waiter {
  held: List<PlacedHold>,
  other_folders: List<Text>,
  wanted: PlacedHold,
  chain_lines: List<Text>,
}

pub Waiter is Json

// Whether `holder` has the very file that `waiter` wants, and one of them has or wants it
// exclusively.
spec fn is_kept_out(waiter: Waiter, holder: Waiter) -> Bool {
  any held in holder.held {
    held.folder == waiter.wanted.folder
      and held.hold.lock == waiter.wanted.hold.lock
      and held.hold.level == waiter.wanted.hold.level
      and not (held.hold.mode is :shared and waiter.wanted.hold.mode is :shared)
  }
}

// Whether `own` waits for the first of `members`, each for the next, and the last for `own`.
spec fn is_circle(own: Waiter, members: [Waiter]) -> Bool {
  ring = [own] + members + [own]
  every i in 0..=members.size { is_kept_out(ring[i], ring[i + 1]) }
}

spec fn are_among(group: [Waiter], all: [Waiter]) -> Bool {
  every member in group { all.has(member) }
}

// Whether none of these can go on until another of them has.
spec fn is_stuck(group: [Waiter]) -> Bool {
  group.size > 0 and every waiter in group {
    any holder in group { is_kept_out(waiter, holder) }
  }
}

spec fn can_hang(all: [Waiter]) -> Bool {
  any group: List<Waiter> { are_among(group, all) and is_stuck(group) }
}

fn Waiter.waits_for(self, other: Waiter) -> Bool {
  claim result == is_kept_out(self, other)

  other.held.any(held => held.folder == @wanted.folder and held.hold.conflicts_with(@wanted.hold))
}

// Returns the others in a circle of waiters: `own` would wait for the first, each waits for the
// next, and the last waits for `own`. Returns none if `own` wouldn't be in a circle, and no
// others if it would wait for one of its own callers.
pub fn circle(own: Waiter, others: [Waiter]) -> List<Waiter>? {
  // A circle that's reported is a real one, and a real one is found.
  claim if result is some(members) { are_among(members, others) and is_circle(own, members) }
  claim if result is none {
    every members: List<Waiter> { not (are_among(members, others) and is_circle(own, members)) }
  }

  // A request that's let through never leaves anyone hanging who wasn't already.
  claim if result is none and not can_hang(others) { not can_hang(others + [own]) }
  claim terminates

  // A breadth-first search, in which each path holds indexes into `others`.
  var paths = Deque<List<Size>>(), is_reached = List.filled(others.size, false)
  paths.push_back([])
  while paths.pop_front() is some(path) {
    invariant every queued in paths.items() { is_path(own, others, queued) }

    // Whatever has been reached is either explored or still in the queue.
    invariant is_explored(own, own, others, is_reached) or paths.items().has([])
    invariant every i in 0..others.size {
      if is_reached[i] {
        is_explored(others[i], own, others, is_reached) or is_queued(paths.items(), i)
      }
    }

    decreases paths.size + 2 * is_reached.count(each => not each)

    last = if path.last() is some(index) { others[index] } else { own }
    if last.waits_for(own) { return path.map(index => others[index]) }

    spec queued_before = paths.items()
    spec reached_before = is_reached
    for index, other in others {
      invariant every queued in paths.items() { is_path(own, others, queued) }
      invariant every queued in queued_before { paths.items().has(queued) }

      invariant every i in 0..others.size {
        if is_reached[i] and not reached_before[i] { is_queued(paths.items(), i) }
      }

      invariant paths.size + 2 * is_reached.count(each => not each)
        <= queued_before.size + 2 * reached_before.count(each => not each)

      if not is_reached[index] and last.waits_for(other) {
        is_reached[index] = true
        paths.push_back(path + [index])
      }
    }
  }

  // With nothing left in the queue, all that was reached has been explored.
  prove is_dead_end(own, others, is_reached)
  prove every members: List<Waiter> {
    not (are_among(members, others) and is_circle(own, members))
  } by {
    no_circle(own, others, is_reached, members)
  }

  proof nobody_new_hangs(own, others, is_reached)
  none
}

// Whether `holder` has the very file that `waiter` wants, in either mode. A request that gives way
// can't go on until an exclusive one has had that file, so even a shared hold holds it up.
spec fn is_held_up(waiter: Waiter, holder: Waiter) -> Bool {
  any held in holder.held {
    held.folder == waiter.wanted.folder
      and held.hold.lock == waiter.wanted.hold.lock
      and held.hold.level == waiter.wanted.hold.level
  }
}

spec fn is_circle_in_line(own: Waiter, members: [Waiter]) -> Bool {
  ring = [own] + members + [own]
  every i in 0..=members.size { is_held_up(ring[i], ring[i + 1]) }
}

// Whether `own` would be in a circle if it gave way. Any shared request among the others counts as
// giving way too: if it isn't, it's waiting for an exclusive holder, who is then the only one.
pub fn is_in_circle_if_giving_way(own: Waiter, others: [Waiter]) -> Bool {
  claim result == any members: List<Waiter> {
    are_among(members, others) and is_circle_in_line(own, members)
  }

  // So it never gives way to a request that's waiting for its own caller.
  claim if is_held_up(own, own) { result }

  in_line = others.map(other => as_exclusive(other))
  changed_own = as_exclusive(own)
  if circle(changed_own, in_line) is some(changed) {
    proof is_in_line_too(own, others, changed_own, in_line, changed)
    return true
  }

  prove every members: List<Waiter> {
    not (are_among(members, others) and is_circle_in_line(own, members))
  } by {
    if are_among(members, others) and is_circle_in_line(own, members) {
      is_found_too(own, others, changed_own, in_line, members)
    }
  }

  prove not is_circle_in_line(own, [])
  false
}

fn as_exclusive(waiter: Waiter) -> Waiter {
  wanted = PlacedHold { ..waiter.wanted, hold: Hold { ..waiter.wanted.hold, mode: :exclusive } }
  Waiter { ..waiter, wanted }
}
