// Finds out which flocks the processes above this one have.
//
// Another user's descriptors can't be read, nor any wrapper's. But anyone may see, in /proc/locks,
// which process took each lock.
import ./jobs
import ./procfs { Flock, Status }

// Returns the flocks that these ancestors have, nearest first, apart from what a wrapper took after
// it had disowned this process's branch. `inherited` are this process's own.
pub fn flocks_above(own: Status, ancestors: [Int], inherited: [Flock]) -> List<Flock> {
  readings = ancestors.map(pid => procfs.flocks_of(pid))
  listed: List<Flock> = if readings.has(none) { procfs.all_flocks(is_thorough: true) } else { [] }
  by_owner = listed.group_by(flock => flock.owner)
  inherited_files = Set.of(inherited.map(flock => flock.file))

  var flocks = List<Flock>(), child = own.pid
  for at, pid in ancestors {
    var found: List<Flock> = readings[at] else by_owner.get(pid) else []
    is_withholding = found.any(flock => flock.owner == pid and not inherited_files.has(flock.file))
    if is_withholding and jobs.is_disowned(child, pid) { found.retain(flock => flock.owner != pid) }

    flocks.append(found)
    child = pid
  }

  flocks
}
