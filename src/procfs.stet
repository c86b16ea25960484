// What the kernel says, in /proc, about processes and their locks.
import error
import file_details
import io
import json { Json }
import system
import unix
import ./descriptors { Descriptors, Mark }
import ./rules { Mode }

const own_process: Path = "/proc/self"

// Linux's process IDs are all below this.
pub const pid_limit = 1 << 22

pub data FileId { device: Int, inode: Int }
pub FileId is Json

pub fn FileId.of(metadata: unix.Metadata) -> FileId {
  FileId { device: metadata.device, inode: metadata.inode }
}

// `owner` is the process that took the lock, which may have exited since. `descriptor` is the link
// in /proc that leads to the file, unless it's another user's. Only a descriptor shows a `mark`.
pub data Flock {
  file: FileId,
  mode: Mode,
  owner: Int,
  descriptor: Text? = none,
  mark: Mark? = none,
}

pub data LockedDescriptor { number: i32, flock: Flock }

// Returns where the locked file is, or none if it's gone, or can't be reached from this process.
pub fn Flock.path(self) -> Text? {
  link = system.any_path(try @descriptor)
  io.real_path(link) catch e {
    // The second test is for a process that exited meanwhile, as in `has_exited`.
    if is_out_of_reach(e) or not io.exists(link) { none } else { fail e }
  }
}

// What a descriptor leads to may be another user's, or outside this process's container.
pub fn is_out_of_reach(failure: io.Error) -> Bool {
  failure.reason is :missing | :not_folder | :denied
}

// Returns this process's descriptors that carry an flock, in order of their numbers.
pub fn own_locked_descriptors() -> List<LockedDescriptor> {
  claim before locked_descriptors(process) { process == own_process }
  claim if succeeds { locked_descriptors returned result }

  locked_descriptors(own_process)
}

// Returns the flocks that a process has, or none if its descriptors can't be read. One that has
// exited has no flocks.
pub fn flocks_of(pid: Int) -> List<Flock>? {
  descriptors = locked_descriptors("/proc/{pid}") catch e {
    if e.reason is :denied { return none }
    if has_exited(pid, e) { [] } else { fail e }
  }

  descriptors.map(descriptor => descriptor.flock)
}

// The kernel lists a lock in fdinfo only for the open file that took it, and for copies of that
// descriptor. Opening the same file again shows no lock, so this can't be faked.
fn locked_descriptors(process: Path) -> List<LockedDescriptor> {
  var found = List<LockedDescriptor>()
  for name in io.list_names("{process}/fdinfo") {
    number = i32.of(name.to_int() else continue) else continue
    found.push(LockedDescriptor { number, flock: flock_on(process, number) else continue })
  }

  found.sorted_by(descriptor => descriptor.number)
}

fn flock_on(process: Path, number: i32) -> Flock? {
  // A descriptor may have been closed since the listing, as the listing's own always is.
  info = io.read("{process}/fdinfo/{number}") catch io.Error { reason: :missing, .. } {
    return none
  }

  flock = try flock_in_fdinfo(info.utf8_lossy())

  // On btrfs, the device in a lock's line isn't the one that stat gives for the same file.
  link: Path = "{process}/fd/{number}"
  metadata = try file_details.metadata(link.any_links(), true)
  Flock { ..flock, file: FileId.of(metadata), descriptor: link.display() }
}

// Returns a process's flocks on the files whose paths end in this, or none if its descriptors can't
// be read. A file on a disk that's out of order doesn't hide the rest.
pub fn flocks_ending_in(pid: Int, suffix: Str) -> List<Flock>? {
  numbers = try Descriptors.ending_in(pid, suffix)
  numbers.filter_map(number => flock_on("/proc/{pid}", number) catch _ { none })
}

// Whether a process's descriptors can't be read.
pub fn is_hidden(pid: Int) -> Bool { Descriptors.ending_in(pid, ".lock") is none }

// Linux fills each read of /proc/locks afresh, with up to this much.
const page_size = 4096

// Returns the flocks of every user, perhaps more than once.
//
// If locks end between two reads, the table moves up, and the lines at that break are skipped. To
// be thorough, a long one is read three times, with the breaks in different places.
pub fn all_flocks(is_thorough: Bool) -> List<Flock> {
  var text = read_lock_table(page_size)
  if is_thorough and text.size > page_size / 2 {
    text += read_lock_table(page_size / 3) + read_lock_table(page_size * 2 / 3)
  }

  text.lines().filter_map(line => parse_flock(line))
}

fn read_lock_table(first_size: Size) -> Text {
  file = io.open("/proc/locks") catch io.Error { reason: :missing | :denied, .. } { return "" }
  var bytes = List.filled(first_size, u8(0))
  bytes.truncate(file.read_at(0, edit bytes))
  file.read_with(at: bytes.size, chunk => bytes.extend(chunk))
  bytes.utf8_lossy()
}

fn flock_in_fdinfo(info: Str) -> Flock? {
  var flock: Flock? = none, mark: Mark? = none
  for line in info.lines() {
    lock = line.strip_prefix("lock:") else continue
    if flock is none { flock = parse_flock(lock) }
    if mark is none { mark = parse_mark(lock) }
  }

  Flock { ..try flock, mark }
}

// Reads a line such as "2: OFDLCK ADVISORY  READ -1 fe:00:9977933 4096 4096".
fn parse_mark(line: Str) -> Mark? {
  [_, "OFDLCK", _, "READ", _, _, first, last] = line.words().list() else return none
  if first == last { Mark.of(try first.to_int()) } else { none }
}

// Reads a line such as "1: FLOCK  ADVISORY  WRITE 2370 fe:00:9977933 0 EOF". Returns none for
// another kind of lock, and for a request that's still waiting.
fn parse_flock(line: Str) -> Flock? {
  [_, "FLOCK", _, access, owner, file, ..] = line.words().list() else return none
  [major, minor, inode] = file.split(':').list() else return none
  mode: Mode = match access {
    "READ" => :shared
    "WRITE" => :exclusive
    else => return none
  }

  device =
    device_number(try u32.of(try major.parse_digits(16)), try u32.of(try minor.parse_digits(16)))
  Flock {
    file: FileId { device, inode: Int.wrap(try inode.to_u64()) },
    mode,
    owner: try owner.to_int(),
  }
}

// Packs the two numbers as stat does. Linux's majors have 12 bits.
fn device_number(major: u32, minor: u32) -> Int {
  Int(minor) % 0x100 + Int(major) * 0x100 + Int(minor) / 0x100 * 0x10_0000
}

// `parent` is 0 at the top of the tree, or of a container. `session` is its leader's ID.
pub data Status { pid: Int, name: Text, parent: Int, session: Int }

// Process IDs come from /proc throughout, since it may belong to another PID namespace.
pub fn own_status() -> Status {
  parse_status(io.read("/proc/self/stat"))
    else fail error.other("/proc/self/stat isn't as Linux writes it")
}

// Returns none if the process has exited, or is hidden from this user.
pub fn status(pid: Int) -> Status? { parse_status(try read_if_visible(pid, "stat")) }

// The second field is the program's name in parentheses, and may contain anything.
fn parse_status(stat: [u8]) -> Status? {
  (head, some(fields)) = stat.cut_last(')') else return none
  (pid, some(name)) = head.cut_bytes(" (") else return none
  [_, parent, _, session, ..] = fields.words().list() else return none
  Status {
    pid: try pid.to_int(),
    name: name.utf8_lossy(),
    parent: try parent.to_int(),
    session: try session.to_int(),
  }
}

// Whether this process was started with the signal ignored, as SIGINT is after a script's `&`.
pub fn is_ignored(kind: unix.SignalKind) -> Bool {
  text = io.read("/proc/self/status").utf8_lossy()
  text.lines().any(line => {
    line.strip_prefix("SigIgn:") is some(mask) and has_signal(mask.trim(), kind)
  })
}

// Each hex digit stands for four signals, from the right.
fn has_signal(mask: Str, kind: unix.SignalKind) -> Bool {
  bit = kind.number - 1
  mask.get(mask.size - 1 - bit / 4) is some(digit)
    and digit.to_digit(16) is some(bits)
    and ((bits >> (bit % 4)) & 1) == 1
}

// `started` is in nanoseconds since boot. A fork is a process that hasn't run a program of its own,
// as a subshell hasn't.
pub data Living { pid: Int, parent: Int, started: Int, is_fork: Bool }

// Returns none if the process has exited, even if it's still a zombie, or is hidden from this user.
pub fn living(pid: Int) -> Living? { parse_living(try read_if_visible(pid, "stat")) }

const nanos_per_tick = 10_000_000
const exiting = 0x4
const forked_without_exec = 0x40

fn parse_living(stat: [u8]) -> Living? {
  found = try parse_status(stat)
  fields = (try stat.cut_last(')').1).words().list()
  if fields[0] == "Z" or fields[0] == "X" { return none }
  Living {
    pid: found.pid,
    parent: found.parent,
    started: try (try (try fields.get(19)).to_int()).checked_mul(nanos_per_tick),
    is_fork: ((try parse_flags(stat)) & forked_without_exec) != 0,
  }
}

// Whether the process has exited, or has begun to. It says so before it closes its descriptors.
pub fn is_exiting(pid: Int) -> Bool {
  stat = read_if_visible(pid, "stat") else return not io.exists("/proc/{pid}")
  parse_flags(stat) is some(flags) and (flags & exiting) != 0
}

fn parse_flags(stat: [u8]) -> Int? { (try (try stat.cut_last(')').1).words().get(6)).to_int() }

// Returns the IDs of the processes above this one, nearest first, as far as the first of `stops`.
pub fn ancestors(own: Status, stops: [Int]) -> List<Int> {
  var pids = List<Int>(), pid = own.parent

  // An ID that's reused during the walk could lead back to one that has been seen.
  while pid != 0 and not pids.has(pid) {
    pids.push(pid)
    if stops.has(pid) { break }
    pid = status(pid)?.parent else break
  }

  pids
}

pub fn all_pids() -> List<Int> { io.list_names("/proc").filter_map(name => name.to_int()) }

pub fn children(own: Status) -> List<Int> {
  all_pids().filter(pid => status(pid)?.parent == own.pid)
}

// Returns no words if the process has exited, or is hidden from this user.
pub fn command_line(pid: Int) -> List<Text> {
  bytes = read_if_visible(pid, "cmdline") else return []
  if bytes.is_empty() { return [] }
  (bytes.strip_suffix([0]) else bytes).split(0).map(word => word.utf8_lossy())
}

// Returns a variable as the process was given it, unless it's another user's.
pub fn variable(pid: Int, name: Str) -> Text? {
  // This fails from the moment that a process starts to exit.
  bytes = io.read("/proc/{pid}/environ") catch _ { return none }
  for pair in bytes.split(0) {
    if pair.strip_prefix("{name}=") is some(value) { return value.utf8_lossy() }
  }

  none
}

fn read_if_visible(pid: Int, name: Str) -> List<u8>? {
  io.read("/proc/{pid}/{name}") catch e {
    if is_hidden_or_gone(pid, e) { none } else { fail e }
  }
}

fn is_hidden_or_gone(pid: Int, failure: io.Error) -> Bool {
  failure.reason is :denied or has_exited(pid, failure)
}

// If a process goes away between an open and a read, the failure is ESRCH, which comes as :other.
fn has_exited(pid: Int, failure: io.Error) -> Bool {
  failure.reason is :missing or not io.exists("/proc/{pid}")
}
