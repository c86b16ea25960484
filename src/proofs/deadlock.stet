// Why the search in `circle` finds exactly the real circles.
part of deadlock

// Whether `own` waits for the first on this path, and each waits for the next.
spec fn is_path(own: Waiter, others: [Waiter], path: [Size]) -> Bool {
  (every index in path { index < others.size })
    and (path.size == 0 or is_kept_out(own, others[path[0]]))
    and every i in 1..path.size { is_kept_out(others[path[i - 1]], others[path[i]]) }
}

spec fn is_queued(paths: [List<Size>], index: Int) -> Bool {
  any path in paths { path.size > 0 and path[path.size - 1] == index }
}

// Whether `waiter` doesn't wait for `own`, and all that it does wait for have been reached.
spec fn is_explored(waiter: Waiter, own: Waiter, others: [Waiter], is_reached: [Bool]) -> Bool {
  is_reached.size == others.size and not is_kept_out(waiter, own) and every i in 0..others.size {
    if is_kept_out(waiter, others[i]) { is_reached[i] }
  }
}

// Whether the search has followed every wait that starts from `own`, and none led back.
spec fn is_dead_end(own: Waiter, others: [Waiter], is_reached: [Bool]) -> Bool {
  is_explored(own, own, others, is_reached) and every i in 0..others.size {
    if is_reached[i] { is_explored(others[i], own, others, is_reached) }
  }
}

// Going around a circle would never leave what's been explored, and so never get back to `own`.
proof fn stays_explored(
  own: Waiter,
  others: [Waiter],
  is_reached: [Bool],
  members: [Waiter],
  steps: Int,
) {
  require is_dead_end(own, others, is_reached), are_among(members, others), is_circle(own, members)
  require 0 <= steps <= members.size
  claim is_explored(([own] + members + [own])[steps], own, others, is_reached)
  decreases steps

  if steps > 0 { stays_explored(own, others, is_reached, members, steps - 1) }
}

proof fn no_circle(own: Waiter, others: [Waiter], is_reached: [Bool], members: [Waiter]) {
  require is_dead_end(own, others, is_reached)
  claim not (are_among(members, others) and is_circle(own, members))

  if are_among(members, others) and is_circle(own, members) {
    stays_explored(own, others, is_reached, members, members.size)
  }
}

// If `own` is in a stuck group, those of the group that it leads to are stuck without it.
proof fn stuck_without(own: Waiter, others: [Waiter], is_reached: [Bool], group: List<Waiter>) {
  require is_dead_end(own, others, is_reached), are_among(group, others + [own]), is_stuck(group)
  claim can_hang(others)

  if group.has(own) {
    rest =
      group.filter(member => others.has(member) and is_explored(member, own, others, is_reached))
    prove every waiter in group {
      if is_explored(waiter, own, others, is_reached) {
        any holder in rest { is_kept_out(waiter, holder) }
      }
    }

    prove are_among(rest, others) and is_stuck(rest)
  }
}

proof fn nobody_new_hangs(own: Waiter, others: [Waiter], is_reached: [Bool]) {
  require is_dead_end(own, others, is_reached)
  claim if can_hang(others + [own]) { can_hang(others) }

  prove every group: List<Waiter> {
    if are_among(group, others + [own]) and is_stuck(group) { can_hang(others) }
  } by {
    stuck_without(own, others, is_reached, group)
  }
}

// Whether `changed` is `waiter`, but for wanting its file exclusively.
spec fn stands_for(changed: Waiter, waiter: Waiter) -> Bool {
  changed.held == waiter.held
    and changed.wanted.folder == waiter.wanted.folder
    and changed.wanted.hold.lock == waiter.wanted.hold.lock
    and changed.wanted.hold.level == waiter.wanted.hold.level
    and changed.wanted.hold.mode is :exclusive
}

spec fn all_stand_for(changed: [Waiter], waiters: [Waiter]) -> Bool {
  changed.size == waiters.size and every i in 0..waiters.size { stands_for(changed[i], waiters[i]) }
}

proof fn same_circle(own: Waiter, members: [Waiter], changed_own: Waiter, changed: [Waiter]) {
  require stands_for(changed_own, own), all_stand_for(changed, members)
  claim is_circle(changed_own, changed) == is_circle_in_line(own, members)

  ring = [own] + members + [own]
  changed_ring = [changed_own] + changed + [changed_own]
  prove every i in 0..=members.size {
    is_kept_out(changed_ring[i], changed_ring[i + 1]) == is_held_up(ring[i], ring[i + 1])
  }
}

// Returns what `to` has at the positions where `from` has these members.
spec fn counterparts(members: [Waiter], from: [Waiter], to: [Waiter]) -> [Waiter] {
  members.map(member => to.get(from.find(member) else 0) else member)
}

proof fn is_in_line_too(
  own: Waiter,
  others: [Waiter],
  changed_own: Waiter,
  in_line: [Waiter],
  changed: [Waiter],
) {
  require stands_for(changed_own, own), all_stand_for(in_line, others)
  require are_among(changed, in_line), is_circle(changed_own, changed)
  claim any members: List<Waiter> {
    are_among(members, others) and is_circle_in_line(own, members)
  }

  found = counterparts(changed, in_line, others)
  same_circle(own, found, changed_own, changed)
}

proof fn is_found_too(
  own: Waiter,
  others: [Waiter],
  changed_own: Waiter,
  in_line: [Waiter],
  members: [Waiter],
) {
  require stands_for(changed_own, own), all_stand_for(in_line, others)
  require are_among(members, others), is_circle_in_line(own, members)
  claim any changed: List<Waiter> {
    are_among(changed, in_line) and is_circle(changed_own, changed)
  }

  found = counterparts(members, others, in_line)
  same_circle(own, members, changed_own, found)
}
