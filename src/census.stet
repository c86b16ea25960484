// Finds the holds on a folder's files, and the processes that have each.
//
// It asks the kernel alone, and tries no lock. /proc/locks has every user's holds, but in a
// container it leaves out those whose wrappers are gone. The processes' descriptors show those.
import tasks
import ./procfs { FileId, Flock }
import ./rules { Hold }

// `holders` leaves out the processes that are hidden.
pub data Holding { hold: Hold, flock: Flock, holders: Set<Int> }

// `hidden` has the processes whose descriptors can't be read. Only root can read a wrapper's.
pub data Census { holdings: List<Holding>, hidden: Set<Int> }

pub fn Census.of(files: Map<FileId, Hold>) -> Census {
  listed = procfs.all_flocks()
  inodes = Set.of(files.map((file, _) => file.inode))
  var tally = Tally { files, found: Map() }, hidden = Set<Int>()
  for pid in procfs.all_pids() {
    // A waiting request has its place in line to renew meanwhile.
    _ = tasks.yield_now()
    flocks = procfs.flocks_on(pid, inodes) else {
      hidden.add(pid)
      continue
    }

    for flock in flocks { tally.add(flock, pid) }
  }

  for flock in listed { tally.add(flock, none) }
  Census { holdings: tally.holdings(), hidden }
}

// Keeps the holds that would keep this one out, apart from those of its own callers.
pub fn Census.keep_strangers(edit self, wanted: Hold, callers: [Flock]) {
  @holdings.retain(holding => {
    holding.hold.conflicts_with(wanted) and not callers.any(flock => holding.is_for(flock))
  })
}

type Tally { files: Map<FileId, Hold>, found: Map<FileId, List<Holding>> }

fn Tally.add(edit self, flock: Flock, holder: Int?) {
  hold = @files.get(flock.file) else return
  edit holdings = @found.get_or_insert(flock.file, [])
  at = holdings.find_where(holding => holding.is_for(flock)) else holdings.size
  if at == holdings.size {
    holdings.push(Holding { hold: Hold { ..hold, mode: flock.mode }, flock, holders: Set() })
  }

  // Its wrapper may have only just marked it.
  edit holding = holdings[at]
  if holding.flock.mark is none { holding.flock.mark = flock.mark }
  if holder is some(pid) { holding.holders.add(pid) }
}

fn Tally.holdings(self) -> List<Holding> { @found.values().flat_map(holdings => holdings) }

// Marks tell holds apart even where an ID was reused, or is given as 0.
pub fn Holding.is_for(self, flock: Flock) -> Bool {
  has_marks = @flock.mark is not none and flock.mark is not none
  @flock.file == flock.file
    and if has_marks { @flock.mark == flock.mark } else { @flock.owner == flock.owner }
}
