// Finds out which flocks this process's ancestors have. README.md calls those its callers.
//
// It goes by an ancestor's descriptors if it can. But another user's are hidden, and so are any
// wrapper's. It then goes by /proc/locks, where anyone may see the ID of the process that took each
// lock. If that process is gone, it can only presume.
import ./census { Census }
import ./jobs
import ./lock_folder
import ./proc_locks { Flock }
import ./processes { Stat }
import ./rules { Hold }
import ./signatures

// `flocks` are those that the ancestors are known to have, nearest first. `others` are the rest of
// /proc/locks, if an ancestor is hidden, less those that this process inherited.
pub data Ancestry { flocks: List<Flock>, others: List<Flock> }

// It leaves out what a wrapper took after it had disowned this process's branch.
pub fn Ancestry.of(folder: Path, own: Stat, ancestors: [Int], inherited: [Flock]) -> Ancestry {
  readable = Map.of_pairs(ancestors.filter_map(pid => (pid, try proc_locks.flocks_of(pid))))
  hidden = ancestors.filter(pid => not readable.has(pid))
  listed = read_table(own, hidden, inherited)
  by_owner = listed.group_by(flock => flock.owner)
  inherited_files = Set.of(inherited.map(flock => flock.file))

  var flocks = List<Flock>(), child = own.pid
  for pid in ancestors {
    var found: List<Flock> = readable.get(pid) else taken_by(pid, by_owner.get(pid) else [], folder)
    is_withholding = found.any(flock => flock.owner == pid and not inherited_files.has(flock.file))
    if is_withholding and jobs.is_disowned(child, pid) { found.retain(flock => flock.owner != pid) }

    flocks.append(found)
    child = pid
  }

  known = Set.of((inherited + flocks).map(flock => flock.key()))
  Ancestry { flocks, others: listed.filter(flock => not known.has(flock.key())) }
}

// Returns the flocks that this process and all its ancestors have now, whether or not they were
// passed down, and those in this folder that an ancestor is presumed to have.
pub fn current_flocks(folder: Path) -> List<Flock> {
  own = processes.own_stat()
  inherited = proc_locks.own_locked_descriptors().map(descriptor => descriptor.flock)
  above = Ancestry.of(folder, own, processes.ancestors(own, []), inherited)
  inherited + above.flocks + above.presumed(folder, _ => true)
}

// Being thorough doubles the time that a crowd takes. So it's kept for where a hold is likely to
// have been withheld, which isn't by init, or by a wrapper that has passed its own down.
fn read_table(own: Stat, hidden: [Int], inherited: [Flock]) -> List<Flock> {
  if hidden.is_empty() { return [] }

  takers = Set.of(inherited.map(flock => flock.owner))
  is_thorough = hidden.any(pid => {
    not takers.has(pid) and (signatures.is_wrapper(pid) or works_in_session(pid, own))
  })

  proc_locks.all_flocks(is_thorough)
}

// A flock keeps its taker's ID after that has exited, so some of those that are `listed` under this
// one may be an earlier process's.
fn taken_by(pid: Int, listed: [Flock], folder: Path) -> List<Flock> {
  if listed.is_empty() { return [] }
  if signatures.is_wrapper(pid) { return listed.filter(signatures.is_vouched_for) }

  files = lock_folder.files_by_id(folder)
  listed.filter(flock => {
    file = files.get(flock.file) else return true
    not signatures.is_signed(flock, lock_folder.raw_path(folder, file.name()))
  })
}

// Nothing says who has a hold once its taker is gone, if no process that can be read has it.
// Returns those among the holds that matter, if an ancestor is presumed to have them.
pub fn Ancestry.presumed(self, folder: Path, matters: fn(Hold) -> Bool) -> List<Flock> {
  if @others.is_empty() or not has_presumed_holder() { return [] }

  files = lock_folder.files_by_id(folder)
  var strays = @others.filter(flock => {
    files.get(flock.file) is some(file) and matters(file.hold(flock.mode))
  })

  strays.retain(flock => processes.living(flock.owner) is none)
  if strays.is_empty() { return [] }

  seen = Census.among(files, processes.all_pids()).holdings
  strays.retain(flock => not seen.any(holding => holding.flock.is_same_hold(flock)))
  if strays.is_empty() { return [] }

  // A hold may just have ended along with its taker. And an ancestor that was becoming a wrapper
  // has had time to say so.
  remaining = Set.of(proc_locks.all_flocks(is_thorough: true).map(flock => flock.key()))
  strays.retain(flock => remaining.has(flock.key()))
  if has_presumed_holder() { strays } else { [] }
}

// Whether any ancestor is what README.md calls an unreadable caller in its own session.
fn has_presumed_holder() -> Bool {
  own = processes.own_stat()
  processes.ancestors(own, []).any(pid => {
    works_in_session(pid, own)
      and proc_locks.is_hidden(pid)
      and not signatures.is_wrapper(pid)
      and not processes.is_exiting(pid)
  })
}

// Whether an ancestor is in this process's session, and has done more than log its user in. That's
// all that a session's leader does, except that at a terminal, sudo begins one for its command.
fn works_in_session(pid: Int, own: Stat) -> Bool {
  ancestor = processes.stat(pid) else return false
  ancestor.session == own.session and (ancestor.pid != own.session or ancestor.name == "sudo")
}
