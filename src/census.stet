// Finds the holds on a folder's files, and the processes that have each.
//
// It asks the kernel alone, and tries no lock. /proc/locks has every user's holds, but in a
// container it leaves out those whose wrappers are gone. The processes' descriptors show those.
import tasks
import ./file_id { FileId }
import ./lock_folder { LockFile }
import ./proc_locks { Flock }
import ./processes
import ./rules { Hold }

// `holders` leaves out the processes that are hidden.
pub data Holding { hold: Hold, flock: Flock, holders: Set<Int> }

// `hidden` has the processes whose descriptors can't be read. Only root can read a wrapper's.
pub data Census { holdings: List<Holding>, hidden: Set<Int> }

// `unlikely` processes are only looked at if the table says that they took a hold.
pub fn Census.of(files: Map<FileId, LockFile>, unlikely: Set<Int>, is_thorough: Bool) -> Census {
  var tally = Tally.new(files)
  for pid in processes.all_pids() {
    if not unlikely.has(pid) { tally.look_at(pid) }
  }

  // Reading the table briefly pauses every flock on the machine, so it isn't done for nothing.
  if not tally.has_all() {
    for flock in proc_locks.all_flocks(is_thorough) {
      // The hold may have begun since its owner was looked at.
      if files.has(flock.file) and not tally.has(flock) { tally.look_at(flock.owner) }
      tally.add(flock, none)
    }
  }

  tally.census()
}

// Only looks at these processes, so it's quick, but may miss holds and holders.
pub fn Census.among(files: Map<FileId, LockFile>, pids: [Int]) -> Census {
  var tally = Tally.new(files)
  for pid in pids { tally.look_at(pid) }
  tally.census()
}

// Keeps the holds that would keep this one out, apart from those of its own ancestors.
pub fn Census.keeping_out(take self, wanted: Hold, ancestral: [Flock]) -> Census {
  claim every holding in result.holdings { (old @holdings).has(holding) }
  claim every holding in old @holdings {
    result.holdings.has(holding)
      == (holding.hold.lock == wanted.lock
        and holding.hold.level == wanted.level
        and not (holding.hold.mode is :shared and wanted.mode is :shared)
        and every flock in ancestral { not holding.flock.is_same_hold(flock) })
  }

  @holdings.retain(holding => {
    holding.hold.conflicts_with(wanted)
      and not ancestral.any(flock => holding.flock.is_same_hold(flock))
  })

  self
}

type Tally {
  files: Map<FileId, LockFile>,
  suffix: Text,
  found: Map<FileId, List<Holding>>,
  hidden: Set<Int>,
}

fn Tally.new(files: Map<FileId, LockFile>) -> Tally {
  suffix: Text = if files.values() is [only] { only.name() } else { ".lock" }
  Tally { files, suffix, found: Map(), hidden: Set() }
}

fn Tally.look_at(edit self, pid: Int) {
  // A waiting request has its place in line to renew meanwhile.
  _ = tasks.yield_now()
  flocks = proc_locks.flocks_ending_in(pid, @suffix) else {
    @hidden.add(pid)
    return
  }

  for flock in flocks { @add(flock, pid) }
}

fn Tally.has(self, flock: Flock) -> Bool {
  @found.get(flock.file) is some(holdings)
    and holdings.any(holding => holding.flock.is_same_hold(flock))
}

// An exclusive hold is the only one on its file.
fn Tally.has_all(self) -> Bool {
  @files.all((file, _) => {
    @found.get(file) is some(holdings) and holdings.any(holding => holding.hold.mode is :exclusive)
  })
}

fn Tally.add(edit self, flock: Flock, holder: Int?) {
  file = @files.get(flock.file) else return
  edit holdings = @found.get_or_insert(flock.file, [])
  at = holdings.find_where(holding => holding.flock.is_same_hold(flock)) else holdings.size
  if at == holdings.size {
    holdings.push(Holding { hold: file.hold(flock.mode), flock, holders: Set() })
  }

  // Its wrapper may have only just marked it.
  edit holding = holdings[at]
  if holding.flock.mark is none { holding.flock.mark = flock.mark }
  if holder is some(pid) { holding.holders.add(pid) }
}

fn Tally.census(self) -> Census {
  Census { holdings: @found.values().flat_map(holdings => holdings), hidden: @hidden }
}
