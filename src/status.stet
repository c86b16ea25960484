// Finds out who has each lock and who waits, for the listing and for a request's reports.
import ./ancestry
import ./census { Census, Holding }
import ./descriptors { Descriptors }
import ./holders { Search }
import ./listing { Entry }
import ./lock_folder { LockFile }
import ./proc_locks { FlockKey }
import ./proc_locks
import ./processes
import ./queue
import ./records { Found, Shelf }
import ./rules { Hold }

// Returns the listing for these locks.
pub fn lines(folder: Path, locks: [Text]) -> List<Text> {
  var files = lock_folder.files_by_id(folder)
  wanted = Set.of(locks)
  files.retain((_, file) => wanted.has(file.lock))

  held = holds(folder, Census.of(files, Set(), is_thorough: true), is_thorough: true)
  shelf = Shelf.of(folder)
  waiting = files.values().flat_map(file => waiters(folder, shelf, file))

  // A request that has just got in may not have traded its one record for the other yet.
  unrecorded = held.filter(entry => entry.age is none)
  entering = Set.of(unrecorded.map(entry => (entry.kin.wrapper, entry.hold)))
  entries = held + waiting.filter(entry => not entering.has((entry.kin.wrapper, entry.hold)))
  by_lock = entries.group_by(entry => entry.hold.lock)
  locks.flat_map(lock => listing.lines(lock, by_lock.get(lock) else []))
}

// Returns the part of this process's report that says what keeps it from this hold. A request goes
// on without it if it can't be looked up.
pub fn in_its_way(folder: Path, wanted: Hold, places_ahead: [Text]) -> List<Text> {
  claim succeeds
  claim never uses files except [files.read, Descriptors.ending_in, Descriptors.is_marked]

  listing.in_its_way(
    keeping_out(folder, wanted) + given_way_to(folder, wanted, places_ahead)
  ) catch _ {
    []
  }
}

fn keeping_out(folder: Path, wanted: Hold) -> List<Entry> {
  var files = lock_folder.files_by_id(folder)
  files.retain((_, file) => file == LockFile.of(wanted))

  // An exclusive hold is the only one. If its command is running, no other process matters.
  shelf = Shelf.of(folder)
  if shelf.current(:holding(wanted)) is [found] and found.command is some(command) {
    likely = holds(
      folder,
      of_strangers(folder, Census.among(files, [command.pid]), wanted),
      is_thorough: false,
    )
    if likely is [only] and only.hold.mode is :exclusive and only.state is :running(some(_)) {
      return likely
    }
  }

  // A whole crowd may be reporting at once.
  seen = Census.of(files, shelf.waiting_wrappers(wanted), is_thorough: false)
  holds(folder, of_strangers(folder, seen, wanted), is_thorough: false)
}

fn of_strangers(folder: Path, take seen: Census, wanted: Hold) -> Census {
  // The ancestors' own holds take a while to read, and are seldom on this file.
  own = processes.own_stat()
  above = Set.of(processes.ancestors(own, []))
  may_be_ancestral =
    seen.holdings.any(holding => above.has(holding.flock.owner) or above.has_any(holding.holders))
  seen.keeping_out(wanted, if may_be_ancestral { ancestry.current_flocks(folder) } else { [] })
}

fn given_way_to(folder: Path, wanted: Hold, places_ahead: [Text]) -> List<Entry> {
  in_line = Set.of(places_ahead.filter(place => queue.is_renewed(folder, place)))
  if in_line.is_empty() { return [] }

  exclusive = Hold { ..wanted, mode: :exclusive }
  writers = Shelf.of(folder).current(:waiting(exclusive)).map(found => found.record)
  ahead = writers.filter(writer => writer.places.any(place => in_line.has(place)))
  ahead.map(writer => writer.entry(exclusive, :waits(writer.asker.program)))
}

// Returns the requests that wait for this file, in either mode.
fn waiters(folder: Path, shelf: Shelf, file: LockFile) -> List<Entry> {
  exclusive = file.hold(:exclusive)
  shared = file.hold(:shared)
  writers = shelf.current(:waiting(exclusive)).map(found => found.record)
  places = writers.flat_map(writer => writer.places)
  in_line = Set.of(places.filter(place => queue.is_renewed(folder, place)))

  var entries = writers.map(writer => writer.entry(exclusive, :waits(writer.asker.program)))
  for found in shelf.current(:waiting(shared)) {
    reader = found.record
    program = reader.asker.program
    is_behind = reader.places.any(place => in_line.has(place))
    entries.push(
      reader.entry(shared, if is_behind { :gives_way(program) } else { :waits(program) })
    )
  }

  entries
}

// The kernel says which holds there are. A record only describes one.
fn holds(folder: Path, seen: Census, is_thorough: Bool) -> List<Entry> {
  unclaimed = unclaimed_records(folder, seen.holdings)
  var search = Search { folder: lock_folder.identity(folder), hidden: seen.hidden }
  var entries = List<Entry>(), doubtful = List<(Holding, Entry)>()
  for holding in seen.holdings {
    found = if holding.flock.mark is some(mark) {
      records.read_one(folder, :holding(holding.hold), mark)
    } else {
      unclaimed.get(holding.flock.key()).map(each => each)
    }

    entry = search.entry(holding, found)
    if entry.state.names_anyone()
        or (found is some(kept) and records.is_current(folder, :holding(holding.hold), kept.mark)) {
      entries.push(entry)
    } else {
      doubtful.push((holding, entry))
    }
  }

  if doubtful.is_empty() { return entries }

  // A hold that nobody was found to have has most likely just ended.
  remaining = proc_locks.all_flocks(is_thorough)
  doubtful.retain(((holding, _)) => remaining.any(flock => holding.flock.is_same_hold(flock)))
  entries + doubtful.map(((_, entry)) => entry)
}

// Where no descriptor showed a hold's mark, its record has to be found by its file and its wrapper.
fn unclaimed_records(folder: Path, holdings: [Holding]) -> Map<FlockKey, Found> {
  var unclaimed = Map<FlockKey, Found>()
  unmarked = holdings.filter(holding => holding.flock.mark is none)
  if unmarked.is_empty() { return unclaimed }

  shelf = Shelf.of(folder)
  claimed = Set.of(holdings.filter_map(holding => holding.flock.mark))
  for file, hold in Map.of(unmarked, holding => (holding.flock.file, holding.hold)) {
    for found in shelf.current(:holding(hold)) {
      key = FlockKey { file, owner: found.record.asker.wrapper }
      if not claimed.has(found.mark) { unclaimed[key] = found }
    }
  }

  unclaimed
}
