// What the kernel says, in /proc, about the flocks that processes have.
import file_details
import io
import system
import ./descriptors { Descriptors }
import ./file_id { FileId }
import ./marks { RecordMark }
import ./processes
import ./reach { is_out_of_reach }
import ./rules { Mode }

const own_process: Path = "/proc/self"

// `owner` is the process that took the lock, which may have exited since. `descriptor` is the link
// in /proc that leads to the file, unless it's another user's. Only a descriptor shows the `mark`
// of a hold's record.
pub data Flock {
  file: FileId,
  mode: Mode,
  owner: Int,
  descriptor: Text? = none,
  mark: RecordMark? = none,
}

// All that /proc/locks gives to tell one hold from another. It shows no marks, so where either
// flock came from there, a Set or a Map of these answers as `is_same_hold` would, and faster.
pub data FlockKey { file: FileId, owner: Int }

pub fn Flock.key(self) -> FlockKey { FlockKey { file: @file, owner: @owner } }

// Marks tell holds apart even where an ID was reused, or is given as 0.
pub fn Flock.is_same_hold(self, other: Flock) -> Bool {
  if @mark is none or other.mark is none { return @key() == other.key() }
  @file == other.file and @mark == other.mark
}

pub data LockedDescriptor { number: i32, flock: Flock }

// Returns where the locked file is, or none if it's gone, or can't be reached from this process.
pub fn Flock.path(self) -> Text? {
  link = system.any_path(try @descriptor)
  io.real_path(link) catch e {
    // The second test is for a process that exited meanwhile, as in `processes.has_exited`.
    if is_out_of_reach(e) or not io.exists(link) { none } else { fail e }
  }
}

// Returns this process's descriptors that carry an flock, in order of their numbers.
pub fn own_locked_descriptors() -> List<LockedDescriptor> {
  claim before locked_descriptors(process) { process == own_process }
  claim if succeeds { locked_descriptors returned result }

  locked_descriptors(own_process)
}

// Returns the flocks that a process has, or none if its descriptors can't be read. One that has
// exited has no flocks.
pub fn flocks_of(pid: Int) -> List<Flock>? {
  descriptors = locked_descriptors("/proc/{pid}") catch e {
    if e.reason is :denied { return none }
    if processes.has_exited(pid, e) { [] } else { fail e }
  }

  descriptors.map(descriptor => descriptor.flock)
}

// The kernel lists a lock in fdinfo only for the open file that took it, and for copies of that
// descriptor. Opening the same file again shows no lock, so this can't be faked.
fn locked_descriptors(process: Path) -> List<LockedDescriptor> {
  var found = List<LockedDescriptor>()
  for name in io.list_names("{process}/fdinfo") {
    number = i32.of(name.to_int() else continue) else continue
    found.push(LockedDescriptor { number, flock: flock_on(process, number) else continue })
  }

  found.sorted_by(descriptor => descriptor.number)
}

fn flock_on(process: Path, number: i32) -> Flock? {
  // A descriptor may have been closed since the listing, as the listing's own always is.
  info = io.read("{process}/fdinfo/{number}") catch io.Error { reason: :missing, .. } {
    return none
  }

  flock = try flock_in_fdinfo(info.utf8_lossy())

  // On btrfs, the device in a lock's line isn't the one that stat gives for the same file.
  link: Path = "{process}/fd/{number}"
  metadata = try file_details.metadata(link.any_links(), true)
  Flock { ..flock, file: FileId.of(metadata), descriptor: link.display() }
}

// Returns a process's flocks on the files whose paths end in this, or none if its descriptors can't
// be read. A file on a disk that's out of order doesn't hide the rest.
pub fn flocks_ending_in(pid: Int, suffix: Str) -> List<Flock>? {
  numbers = try Descriptors.ending_in(pid, suffix)
  numbers.filter_map(number => flock_on("/proc/{pid}", number) catch _ { none })
}

// Whether a process's descriptors can't be read. Linux may list them and still not say where they
// lead, so it asks about all of their paths.
pub fn is_hidden(pid: Int) -> Bool { Descriptors.ending_in(pid, "") is none }

// Linux fills each read of /proc/locks afresh, with up to this much.
const page_size = 4096

// Returns the flocks of every user, perhaps more than once.
//
// If locks end between two reads, the table moves up, and the lines at that break are skipped. To
// be thorough, a long one is read three times, with the breaks in different places.
pub fn all_flocks(is_thorough: Bool) -> List<Flock> {
  var text = read_lock_table(page_size)
  if is_thorough and text.size > page_size / 2 {
    text += read_lock_table(page_size / 3) + read_lock_table(page_size * 2 / 3)
  }

  text.lines().filter_map(line => parse_flock(line))
}

fn read_lock_table(first_size: Size) -> Text {
  file = io.open("/proc/locks") catch io.Error { reason: :missing | :denied, .. } { return "" }
  var bytes = List.filled(first_size, u8(0))
  bytes.truncate(file.read_at(0, edit bytes))
  file.read_with(at: bytes.size, chunk => bytes.extend(chunk))
  bytes.utf8_lossy()
}

fn flock_in_fdinfo(info: Str) -> Flock? {
  var flock: Flock? = none, mark: RecordMark? = none
  for line in info.lines() {
    lock = line.strip_prefix("lock:") else continue
    if flock is none { flock = parse_flock(lock) }
    if mark is none { mark = parse_mark(lock) }
  }

  Flock { ..try flock, mark }
}

// Reads a line such as "2: OFDLCK ADVISORY  READ -1 fe:00:9977933 4096 4096".
fn parse_mark(line: Str) -> RecordMark? {
  [_, "OFDLCK", _, "READ", _, _, first, last] = line.words().list() else return none
  if first == last { RecordMark.of(try first.to_int()) } else { none }
}

// Reads a line such as "1: FLOCK  ADVISORY  WRITE 2370 fe:00:9977933 0 EOF". Returns none for
// another kind of lock, and for a request that's still waiting.
fn parse_flock(line: Str) -> Flock? {
  [_, "FLOCK", _, access, owner, file, ..] = line.words().list() else return none
  [major, minor, inode] = file.split(':').list() else return none
  mode: Mode = match access {
    "READ" => :shared
    "WRITE" => :exclusive
    else => return none
  }

  device =
    device_number(try u32.of(try major.parse_digits(16)), try u32.of(try minor.parse_digits(16)))
  Flock {
    file: FileId { device, inode: Int.wrap(try inode.to_u64()) },
    mode,
    owner: try owner.to_int(),
  }
}

// Packs the two numbers as stat does. Linux's majors have 12 bits.
fn device_number(major: u32, minor: u32) -> Int {
  Int(minor) % 0x100 + Int(major) * 0x100 + Int(minor) / 0x100 * 0x10_0000
}
