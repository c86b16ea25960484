// What the kernel says, in /proc, about processes.
import error
import io

const nanos_per_tick = 10_000_000

// Two of the flags in a stat line.
const exiting = 0x4
const forked_without_exec = 0x40

// What a process's /proc/PID/stat says.
pub data Stat {
  pid: Int,
  name: Text,
  parent: Int,    // It's 0 at the top of the tree, or of a container.
  session: Int,   // This is its leader's ID.
  started: Int?,  // In nanoseconds since boot. Another time namespace can put it out of range.
  is_fork: Bool,  // It hasn't run a program of its own, as a subshell hasn't.
  is_exiting: Bool,
  is_zombie: Bool,
}

// The second field is the program's name in parentheses, and may contain anything.
fn parse_stat(line: [u8]) -> Stat? {
  (head, some(rest)) = line.cut_last(')') else return none
  (pid, some(name)) = head.cut_bytes(" (") else return none
  fields = rest.words().list()
  [state, parent, _, session, _, _, flag_digits, ..] = fields else return none
  flags = try flag_digits.to_int()
  start_tick = try (try fields.get(19)).to_int()
  Stat {
    pid: try pid.to_int(),
    name: name.utf8_lossy(),
    parent: try parent.to_int(),
    session: try session.to_int(),
    started: start_tick.checked_mul(nanos_per_tick),
    is_fork: (flags & forked_without_exec) != 0,
    is_exiting: (flags & exiting) != 0,
    is_zombie: state == "Z" or state == "X",
  }
}

// Process IDs come from /proc throughout, since it may belong to another PID namespace.
pub fn own_stat() -> Stat {
  parse_stat(io.read("/proc/self/stat"))
    else fail error.other("/proc/self/stat isn't as Linux writes it")
}

// Returns none if the process is gone, or is hidden from this user.
pub fn stat(pid: Int) -> Stat? { parse_stat(try read_if_visible(pid, "stat")) }

// Returns none for a zombie too, and for a process whose start can't tell it from a later one.
pub fn living(pid: Int) -> Stat? {
  process = try stat(pid)
  if process.is_living() { process } else { none }
}

fn Stat.is_living(self) -> Bool { not @is_zombie and @started is not none }

// Whether the process has exited, or has begun to. It says so before it closes its descriptors.
pub fn is_exiting(pid: Int) -> Bool { stat(pid)?.is_exiting else (not io.exists("/proc/{pid}")) }

// Returns the IDs of the processes above this one, nearest first, as far as the first of `stops`.
pub fn ancestors(own: Stat, stops: [Int]) -> List<Int> {
  var pids = List<Int>(), pid = own.parent

  // An ID that's reused during the walk could lead back to one that has been seen.
  while pid != 0 and not pids.has(pid) {
    pids.push(pid)
    if stops.has(pid) { break }
    pid = stat(pid)?.parent else break
  }

  pids
}

pub fn all_pids() -> List<Int> { io.list_names("/proc").filter_map(name => name.to_int()) }

pub fn children(own: Stat) -> List<Int> { all_pids().filter(pid => stat(pid)?.parent == own.pid) }

// Returns no words if the process has exited, or is hidden from this user.
pub fn command_line(pid: Int) -> List<Text> {
  bytes = read_if_visible(pid, "cmdline") else return []
  if bytes.is_empty() { return [] }
  (bytes.strip_suffix([0]) else bytes).split(0).map(word => word.utf8_lossy())
}

// Returns a variable as the process was given it, unless it's another user's.
pub fn variable(pid: Int, name: Str) -> Text? {
  // This fails from the moment that a process starts to exit.
  bytes = io.read("/proc/{pid}/environ") catch _ { return none }
  for pair in bytes.split(0) {
    if pair.strip_prefix("{name}=") is some(value) { return value.utf8_lossy() }
  }

  none
}

fn read_if_visible(pid: Int, name: Str) -> List<u8>? {
  io.read("/proc/{pid}/{name}") catch e {
    if is_hidden_or_gone(pid, e) { none } else { fail e }
  }
}

fn is_hidden_or_gone(pid: Int, failure: io.Error) -> Bool {
  failure.reason is :denied or has_exited(pid, failure)
}

// If a process goes away between an open and a read, the failure is ESRCH, which comes as :other.
pub fn has_exited(pid: Int, failure: io.Error) -> Bool {
  failure.reason is :missing or not io.exists("/proc/{pid}")
}
