// Finds requests that would wait for each other forever.
//
// The ranking alone can't rule that out, since a held lock may be reentered beneath a later one.
// Inside a hold on a, one child may reenter a and ask for b, while its sibling takes b and reenters
// a. Nor does any ranking cover two folders of locks.
import json { Json }
import ./procfs { FileId }
import ./rules { Hold }

// A hold, and the folder of locks that it's in.
pub data PlacedHold { folder: FileId, hold: Hold }

// A request that has to wait. Its callers' holds, in any folder, can't end while it does.
// `other_folders` has the paths of those folders, apart from the one that it waits in.
pub data Waiter {
  held: List<PlacedHold>,
  other_folders: List<Text>,
  wanted: PlacedHold,
  chain_lines: List<Text>,
}

pub Waiter is Json

fn Waiter.waits_for(self, other: Waiter) -> Bool {
  other.held.any(held => held.folder == @wanted.folder and held.hold.conflicts_with(@wanted.hold))
}

// Returns the others in a circle of waiters: `own` would wait for the first, each waits for the
// next, and the last waits for `own`. Returns none if `own` wouldn't be in a circle, and no
// others if it would wait for one of its own callers.
pub fn circle(own: Waiter, others: [Waiter]) -> List<Waiter>? {
  // A breadth-first search, in which each path holds indexes into `others`.
  var paths = Deque<List<Size>>(), is_reached = List.filled(others.size, false)
  paths.push_back([])
  while paths.pop_front() is some(path) {
    last = if path.last() is some(index) { others[index] } else { own }
    if last.waits_for(own) { return path.map(index => others[index]) }

    for index, other in others {
      if not is_reached[index] and last.waits_for(other) {
        is_reached[index] = true
        paths.push_back(path + [index])
      }
    }
  }

  none
}
