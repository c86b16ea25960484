// Finds out who has each lock.
import ./census { Census }
import ./lock_folder

// Returns the listing for these locks.
pub fn lines(folder: Path, locks: [Text]) -> List<Text> {
  var files = lock_folder.holds_by_file(folder)
  wanted = Set.of(locks)
  files.retain((_, hold) => wanted.has(hold.lock))
  held = Set.of(Census.of(files).holdings.map(holding => holding.hold.lock))
  locks.map(lock => "{lock}: {if held.has(lock) { "held" } else { "free" }}")
}
