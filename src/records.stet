// What a request writes down about itself, for the listing and the reports.
//
// No record decides who gets a lock, and nothing here fails: one that can't be written or read is
// just missing. A record's name ends in a mark, which is put on its hold before the record is made.
// So it's current for just as long as the hold's descriptor is open anywhere, whoever is killed.
import io
import json { Json }
import system
import unix
import ./descriptors { Descriptors, Mark }
import ./listing { Entry, Kin, State }
import ./lock_folder
import ./procfs
import ./rules { Hold }
import ./script { Script }
import ./sharing

// Far more than Linux allows for two names. It keeps a forged record from using up the memory.
const max_record_bytes = 4 << 20

// A sweep stops once it has met this many that are current, so that it's quick in a crowd.
const sweep_limit = 8

// `outer` is the wrapper of the hold that the request reenters.
pub data Asker { script: Script, wrapper: Int, outer: Int?, program: Text }

// Nanoseconds since boot, which don't jump when the date is set.
pub type BootTime = Int where it >= 0

pub fn now() -> BootTime { Process.read_clock(:since_boot) }

// Its start tells it from a later process with the same ID.
pub data Command { pid: Int, started: Int }
pub Command is Json

pub data Record { asker: Asker, since: BootTime }
pub Record is Json
pub Asker is Json

pub fn Record.entry(self, hold: Hold, state: State, holders: Set<Int>) -> Entry {
  // It's only in the future if it was forged, or is from another time namespace.
  elapsed = now() - @since
  Entry {
    hold,
    script: @asker.script,
    state,
    age: if elapsed < 0 { none } else { Duration.from_ms(elapsed / 1_000_000) },
    began: @since,
    kin: Kin {
      wrapper: @asker.wrapper,
      holders,
      above: if @asker.outer is some(pid) { [pid] } else { [] },
    },
  }
}

// A hold's command goes on a second line, once it has started.
pub data Found { mark: Mark, record: Record, command: Command? }

pub type Name = Text where it.starts_with(".record-")

fn name_prefix(hold: Hold) -> Text { ".record-{lock_folder.digest(hold)}-holds-" }

fn name_of(hold: Hold, mark: Mark) -> Name {
  Name.of("{name_prefix(hold)}{mark}") else panic("it has the prefix")
}

pub fn remove(folder: Path, name: Name) {
  io.Folder.open_to_edit(folder).remove(name, durable: false) catch _ {}
}

// The names of a folder's records, as they were at one moment.
pub type Shelf { folder: Path, names: List<Text> }

pub fn Shelf.of(folder: Path) -> Shelf {
  names = io.list_names(folder) catch _ { [] }
  Shelf { folder, names: names.filter(name => name.starts_with(".record-")) }
}

// Some of these may have ended.
pub fn Shelf.marks(self, hold: Hold) -> List<Mark> {
  prefix = name_prefix(hold)
  @names.filter_map(name => Mark.of(try (try name.strip_prefix(prefix)).parse_digits(10)))
}

pub fn is_current(folder: Path, hold: Hold, mark: Mark) -> Bool {
  Descriptors.is_marked(
    system.raw_name_bytes("{folder.display()}/{lock_folder.file_name(hold)}"),
    mark,
  )
}

pub fn read_one(folder: Path, hold: Hold, mark: Mark) -> Found? {
  text = io.Folder.open_to_read(folder).read_text(name_of(hold, mark), max_record_bytes) catch _ {
    return none
  }

  (first, second) = text.cut('\n')
  Found {
    mark,
    record: try json.try_decode<Record>(first),
    command: json.try_decode<Command>(second else ""),
  }
}

// Removes the records of the requests that were killed, and of the holds that daemons have let go.
fn sweep(folder: Path, hold: Hold) {
  marks = Shelf.of(folder).marks(hold)
  start = Random.below(marks.size)
  var current = 0
  for mark in marks[start..] + marks[..start] {
    if is_current(folder, hold, mark) { current += 1 } else { remove(folder, name_of(hold, mark)) }
    if current == sweep_limit { break }
  }
}

// This process's own record.
pub type Posted { folder: Path, hold: Hold, mark: Mark, file: io.File? }

// Call it once the hold has been passed down.
pub fn post_hold(folder: Path, hold: Hold, asker: Asker) -> Posted {
  record = Record { asker, since: now() }
  mark: Mark = Random.below(1 << 62)
  file = if Descriptors.mark_copy(mark) { write(folder, name_of(hold, mark), record) } else { none }
  sweep(folder, hold)
  Posted { folder, hold, mark, file }
}

fn write(folder: Path, name: Name, record: Record) -> io.File? {
  {
    file = sharing.make_read_only(io.Folder.open_to_edit(folder), name)
    file.add(json.encode(record) + "\n")
    file
  } catch _ {
    remove(folder, name)
    none
  }
}

pub fn Posted.add_command(self, pid: Int) {
  some(file) = @file else return
  {
    // The ID is no use if /proc belongs to another PID namespace.
    command = procfs.living(pid) else return
    if command.parent == procfs.own_status().pid {
      file.add(json.encode(Command { pid, started: command.started }))
    }
  } catch _ {}
}

// Gives up this process's share of the hold. The record stays if anything else still has it.
pub fn Posted.release(self) {
  Descriptors.close_copy()
  if not is_current(@folder, @hold, @mark) { remove(@folder, name_of(@hold, @mark)) }
}
