// Finds out which flocks the processes above this one have.
//
// Another user's descriptors can't be read, nor any wrapper's. But anyone may see, in /proc/locks,
// the ID of the process that took each lock.
import ./jobs
import ./lock_folder
import ./procfs { Flock, Status }
import ./signatures

// Returns the flocks that these ancestors have, nearest first, apart from what a wrapper took after
// it had disowned this process's branch. `inherited` are this process's own.
pub fn flocks_above(
  folder: Path,
  own: Status,
  ancestors: [Int],
  inherited: [Flock],
) -> List<Flock> {
  readings = ancestors.map(pid => procfs.flocks_of(pid))
  listed: List<Flock> = if readings.has(none) { procfs.all_flocks(is_thorough: true) } else { [] }
  by_owner = listed.group_by(flock => flock.owner)
  inherited_files = Set.of(inherited.map(flock => flock.file))

  var flocks = List<Flock>(), child = own.pid
  for at, pid in ancestors {
    var found: List<Flock> = readings[at] else taken_by(pid, by_owner.get(pid) else [], folder)
    is_withholding = found.any(flock => flock.owner == pid and not inherited_files.has(flock.file))
    if is_withholding and jobs.is_disowned(child, pid) { found.retain(flock => flock.owner != pid) }

    flocks.append(found)
    child = pid
  }

  flocks
}

// A flock keeps its taker's ID after that has exited, so some of those that are `listed` under this
// one may be an earlier process's.
fn taken_by(pid: Int, listed: [Flock], folder: Path) -> List<Flock> {
  if listed.is_empty() { return [] }
  if signatures.is_wrapper(pid) { return listed.filter(signatures.is_vouched_for) }

  files = lock_folder.holds_by_file(folder)
  listed.filter(flock => {
    hold = files.get(flock.file) else return true
    not signatures.is_signed(flock, lock_folder.raw_path(folder, lock_folder.file_name(hold)))
  })
}
