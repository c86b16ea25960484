// Tells a wrapper's command apart from the jobs that its script started before becoming it.
//
// After `job & exec nestlock ...`, the wrapper is the job's parent. But it never waits for the job,
// which is outside its hold. It shows that by a shared flock on the job's /proc/PID/stat, which
// others see just as they see its hold.
import file_details
import io
import ./own_children { OwnChildren }
import ./procfs { FileId, Flock, Status }

fn mark_of(pid: Int) -> Path { "/proc/{pid}/stat" }

// Marks the children that this process has so far, until the result is dropped.
pub fn disown_all() -> List<io.File> {
  var marks = List<io.File>()
  if not OwnChildren.exist() { return marks }

  for job in procfs.children(procfs.own_status()) {
    mark = io.open(mark_of(job)) catch e {
      if procfs.is_hidden_or_gone(job, e) { continue } else { fail e }
    }

    mark.lock(0s, shared: true)
    marks.push(mark)
  }

  marks
}

// Returns the flocks that these ancestors have, nearest first, apart from what a wrapper took after
// it had disowned this process's branch. `inherited` are this process's own.
pub fn flocks_above(own: Status, ancestors: [Int], inherited: [Flock]) -> List<Flock> {
  flocks = procfs.flocks_of(ancestors)
  inherited_files = Set.of(inherited.map(flock => flock.file))
  withholders =
    Set.of(flocks.filter(flock => not inherited_files.has(flock.file)).map(flock => flock.owner))
  if not ancestors.any(pid => withholders.has(pid)) { return flocks }

  var disowners = Set<Int>(), child = own.pid
  for parent in ancestors {
    if withholders.has(parent) and has_disowned(parent, child) { disowners.add(parent) }
    child = parent
  }

  // A wrapper has its marks from before its hold until it exits. So to be sure that it had none,
  // its hold has to be seen both before and after looking for them.
  remaining = Set.of(procfs.flocks_of(ancestors).map(flock => (flock.owner, flock.file)))
  flocks.filter(
    flock => not disowners.has(flock.owner) and remaining.has((flock.owner, flock.file))
  )
}

fn has_disowned(parent: Int, child: Int) -> Bool {
  metadata = file_details.metadata(mark_of(child), true) catch e {
    if procfs.is_hidden_or_gone(child, e) { none } else { fail e }
  }

  mark = FileId.of(metadata else return false)
  procfs.flocks_of([parent]).any(flock => flock.file == mark)
}
