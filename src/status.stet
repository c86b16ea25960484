// Finds out who has each lock.
import ./census { Census }
import ./holders { Search }
import ./listing { Entry }
import ./lock_folder
import ./procfs { FileId }
import ./rules { Hold }

// Returns the listing for these locks.
pub fn lines(folder: Path, locks: [Text]) -> List<Text> {
  var files = lock_folder.holds_by_file(folder)
  wanted = Set.of(locks)
  files.retain((_, hold) => wanted.has(hold.lock))

  by_lock = holds(folder, files).group_by(entry => entry.hold.lock)
  locks.flat_map(lock => listing.lines(lock, by_lock.get(lock) else []))
}

fn holds(folder: Path, files: Map<FileId, Hold>) -> List<Entry> {
  found = Census.of(files)
  var search = Search { folder: lock_folder.identity(folder), hidden: found.hidden }
  var entries = found.holdings.map(holding => search.entry(holding))
  if entries.all(entry => entry.state.names_anyone()) { return entries }

  // One that nobody was found to have has most likely just ended.
  remaining = procfs.all_flocks()
  for at, holding in reverse found.holdings {
    if not entries[at].state.names_anyone() and not remaining.any(flock => holding.is_for(flock)) {
      _ = entries.remove(at)
    }
  }

  entries
}
