// What a request writes down about itself, for the listing and the reports.
//
// No record decides who gets a lock, and nothing here fails: one that can't be written or read is
// just missing. A record's name ends in a mark, which is made first, and goes on the request's
// hold, or on the folder while it waits. So the kernel knows which records are current, whoever is
// killed.
import io
import json { Json }
import unix
import ./descriptors { Descriptors }
import ./listing { Entry, Kin, State }
import ./lock_folder
import ./marks { RecordMark }
import ./processes
import ./rules { Hold, Mode }
import ./script { Script }
import ./sharing

// Far more than Linux allows for two names. It keeps a forged record from using up the memory.
const max_record_bytes = 4 << 20

// A sweep stops once it has met this many that are current, so that it's quick in a crowd.
const sweep_limit = 8

// `outer` is the wrapper of the hold that the request reenters.
pub data Asker { script: Script, wrapper: Int, outer: Int?, program: Text }

// Nanoseconds since boot, which don't jump when the date is set.
pub type BootTime = Int where it >= 0

pub fn now() -> BootTime { Process.read_clock(:since_boot) }

// Its start tells it from a later process with the same ID. It has none if it had already exited.
pub data Command { pid: Int, started: Int? }
pub Command is Json

pub fn Command.is_running(self) -> Bool {
  processes.living(@pid) is some(process) and process.started == @started
}

// `places` are in line: an exclusive waiter's own, or those that a shared one found ahead of it.
pub data Record { asker: Asker, since: BootTime, places: List<Text> = [] }
pub Record is Json
pub Asker is Json

pub fn Record.entry(self, hold: Hold, state: State, holders: Set<Int> = Set()) -> Entry {
  // It's only in the future if it was forged, or is from another time namespace.
  elapsed = now() - @since
  Entry {
    hold,
    script: @asker.script,
    state,
    age: if elapsed < 0 { none } else { Duration.from_ms(elapsed / 1_000_000) },
    began: @since,
    kin: Kin {
      wrapper: @asker.wrapper,
      holders,
      above: if @asker.outer is some(pid) { [pid] } else { [] },
    },
  }
}

data Awaited { lock: Text }
Awaited is Json

// A hold's second line has the later lock that its call is waiting for, or its command once that
// has started.
pub data Found { mark: RecordMark, record: Record, awaited: Text?, command: Command? }

pub type Name = Text where it.starts_with(".record-")

// The records of all the holds on one file, or of those who wait for it in one mode.
pub type Series = holding(Hold) | waiting(Hold)

fn Series.prefix(self) -> Text {
  match self {
    :holding(hold) => ".record-{lock_folder.digest(hold)}-holds-"
    :waiting(hold) => ".record-{lock_folder.digest(hold)}-wants-{hold.mode.name}-"
  }
}

fn Series.name(self, mark: RecordMark) -> Name {
  Name.of("{@prefix()}{mark}") else panic("it has the prefix")
}

fn Series.marked_path(self, folder: Path) -> List<u8> {
  name: Text = if self is :holding(hold) { lock_folder.file_name(hold) } else { "." }
  lock_folder.raw_path(folder, name)
}

pub fn remove(folder: Path, name: Name) {
  io.Folder.open_to_edit(folder).remove(name, durable: false) catch _ {}
}

// The names of a folder's records, as they were at one moment.
pub type Shelf { folder: Path, names: List<Text> }

pub fn Shelf.of(folder: Path) -> Shelf {
  names = io.list_names(folder) catch _ { [] }
  Shelf { folder, names: names.filter(name => name.starts_with(".record-")) }
}

// Some of these may have ended.
fn Shelf.marks(self, series: Series) -> List<RecordMark> {
  prefix = series.prefix()
  @names.filter_map(name => RecordMark.of(try (try name.strip_prefix(prefix)).parse_digits(10)))
}

// Returns the wrappers that wait for this hold's file, or did until lately.
pub fn Shelf.waiting_wrappers(self, hold: Hold) -> Set<Int> {
  listed = Mode.all.flat_map(mode => @marks(:waiting(Hold { ..hold, mode })))
  Set.of(listed.map(marks.wrapper_of))
}

pub fn Shelf.current(self, series: Series) -> List<Found> {
  current = @marks(series).filter(mark => is_current(@folder, series, mark))
  current.filter_map(mark => read_one(@folder, series, mark))
}

pub fn is_current(folder: Path, series: Series, mark: RecordMark) -> Bool {
  Descriptors.is_marked(series.marked_path(folder), mark)
}

pub fn read_one(folder: Path, series: Series, mark: RecordMark) -> Found? {
  text = io.Folder.open_to_read(folder).read_text(series.name(mark), max_record_bytes) catch _ {
    return none
  }

  (first, second) = text.cut('\n')
  Found {
    mark,
    record: try json.try_decode<Record>(first),
    awaited: json.try_decode<Awaited>(second else "")?.lock,
    command: json.try_decode<Command>(second else ""),
  }
}

// Removes the records of the requests that were killed, and of the holds that daemons have let go.
// In a crowd it takes a while, so don't call it while others wait for this process.
pub fn sweep(folder: Path, hold: Hold) {
  claim succeeds

  shelf = Shelf.of(folder)
  all: List<Series> = [
    :holding(hold),
    :waiting(Hold { ..hold, mode: :exclusive }),
    :waiting(Hold { ..hold, mode: :shared }),
  ]

  for series in all {
    listed = shelf.marks(series)
    start = Random.below(listed.size)
    var current = 0
    for mark in listed[start..] + listed[..start] {
      if is_current(folder, series, mark) {
        current += 1
      } else {
        remove(folder, series.name(mark))
      }

      if current == sweep_limit { break }
    }
  }
}

// This process's own record. Its second line begins at `second_line`.
pub type Posted { series: Series, mark: RecordMark, file: io.File?, second_line: Size = 0 }

// `descriptor` is the copy by which the hold is passed down.
pub fn post_hold(folder: Path, hold: Hold, descriptor: i32, asker: Asker) -> Posted {
  claim succeeds

  var posted = Posted { series: :holding(hold), mark: marks.new_record(asker.wrapper), file: none }
  if Descriptors.mark_copy(descriptor, posted.mark) {
    posted.write(folder, Record { asker, since: now() })
  }

  posted
}

pub fn post_wait(folder: Path, wanted: Hold, asker: Asker, places: [Text]) -> Posted {
  claim succeeds

  var posted = Posted {
    series: :waiting(wanted),
    mark: marks.new_record(asker.wrapper),
    file: none,
  }

  if Descriptors.mark_folder(posted.series.marked_path(folder), posted.mark) {
    posted.write(folder, Record { asker, since: now(), places })
  }

  posted
}

fn Posted.write(edit self, folder: Path, record: Record) {
  {
    file = sharing.make_read_only(io.Folder.open_to_edit(folder), @series.name(@mark))
    line = json.encode(record) + "\n"
    file.add(line)
    @second_line = line.size
    @file = file
  } catch _ {}
}

// Says which lock the call is waiting for now, if any. The last is cut off first, which works even
// on a full disk.
pub fn note_awaited(posted: [Posted], lock: Text?) {
  claim succeeds

  for own in posted {
    some(file) = own.file else continue
    {
      file.resize(own.second_line)
      if lock is some(name) { file.add(json.encode(Awaited { lock: name })) }
    } catch _ {}
  }
}

pub fn note_command(posted: [Posted], pid: Int) {
  claim succeeds

  {
    // The ID is no use if /proc belongs to another PID namespace.
    if processes.own_stat().pid == Process.pid() {
      line = json.encode(Command { pid, started: processes.living(pid)?.started })
      for own in posted {
        if own.file is some(file) {
          file.add(line) catch _ {}
        }
      }
    }
  } catch _ {}
}

// A hold's record stays for as long as anything has that hold.
pub fn Posted.remove_if_ended(self, folder: Path) {
  claim succeeds

  if not is_current(folder, @series, @mark) { remove(folder, @series.name(@mark)) }
}

pub fn Posted.end_wait(self, folder: Path) {
  claim succeeds

  Descriptors.unmark_folder()
  remove(folder, @series.name(@mark))
}
