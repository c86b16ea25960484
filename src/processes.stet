// What the kernel says, in /proc, about processes.
import error
import io

// Linux's process IDs are all below this.
pub const pid_limit = 1 << 22

// `parent` is 0 at the top of the tree, or of a container. `session` is its leader's ID.
pub data Status { pid: Int, name: Text, parent: Int, session: Int }

// Process IDs come from /proc throughout, since it may belong to another PID namespace.
pub fn own_status() -> Status {
  parse_status(io.read("/proc/self/stat"))
    else fail error.other("/proc/self/stat isn't as Linux writes it")
}

// Returns none if the process has exited, or is hidden from this user.
pub fn status(pid: Int) -> Status? { parse_status(try read_if_visible(pid, "stat")) }

// The second field is the program's name in parentheses, and may contain anything.
fn parse_status(stat: [u8]) -> Status? {
  (head, some(fields)) = stat.cut_last(')') else return none
  (pid, some(name)) = head.cut_bytes(" (") else return none
  [_, parent, _, session, ..] = fields.words().list() else return none
  Status {
    pid: try pid.to_int(),
    name: name.utf8_lossy(),
    parent: try parent.to_int(),
    session: try session.to_int(),
  }
}

// `started` is in nanoseconds since boot. A fork is a process that hasn't run a program of its own,
// as a subshell hasn't.
pub data Living { pid: Int, parent: Int, started: Int, is_fork: Bool }

// Returns none if the process has exited, even if it's still a zombie, or is hidden from this user.
pub fn living(pid: Int) -> Living? { parse_living(try read_if_visible(pid, "stat")) }

const nanos_per_tick = 10_000_000
const exiting = 0x4
const forked_without_exec = 0x40

fn parse_living(stat: [u8]) -> Living? {
  found = try parse_status(stat)
  fields = (try stat.cut_last(')').1).words().list()
  if fields[0] == "Z" or fields[0] == "X" { return none }
  Living {
    pid: found.pid,
    parent: found.parent,
    started: try (try (try fields.get(19)).to_int()).checked_mul(nanos_per_tick),
    is_fork: ((try parse_flags(stat)) & forked_without_exec) != 0,
  }
}

// Whether the process has exited, or has begun to. It says so before it closes its descriptors.
pub fn is_exiting(pid: Int) -> Bool {
  stat = read_if_visible(pid, "stat") else return not io.exists("/proc/{pid}")
  parse_flags(stat) is some(flags) and (flags & exiting) != 0
}

fn parse_flags(stat: [u8]) -> Int? { (try (try stat.cut_last(')').1).words().get(6)).to_int() }

// Returns the IDs of the processes above this one, nearest first, as far as the first of `stops`.
pub fn ancestors(own: Status, stops: [Int]) -> List<Int> {
  var pids = List<Int>(), pid = own.parent

  // An ID that's reused during the walk could lead back to one that has been seen.
  while pid != 0 and not pids.has(pid) {
    pids.push(pid)
    if stops.has(pid) { break }
    pid = status(pid)?.parent else break
  }

  pids
}

pub fn all_pids() -> List<Int> { io.list_names("/proc").filter_map(name => name.to_int()) }

pub fn children(own: Status) -> List<Int> {
  all_pids().filter(pid => status(pid)?.parent == own.pid)
}

// Returns no words if the process has exited, or is hidden from this user.
pub fn command_line(pid: Int) -> List<Text> {
  bytes = read_if_visible(pid, "cmdline") else return []
  if bytes.is_empty() { return [] }
  (bytes.strip_suffix([0]) else bytes).split(0).map(word => word.utf8_lossy())
}

// Returns a variable as the process was given it, unless it's another user's.
pub fn variable(pid: Int, name: Str) -> Text? {
  // This fails from the moment that a process starts to exit.
  bytes = io.read("/proc/{pid}/environ") catch _ { return none }
  for pair in bytes.split(0) {
    if pair.strip_prefix("{name}=") is some(value) { return value.utf8_lossy() }
  }

  none
}

fn read_if_visible(pid: Int, name: Str) -> List<u8>? {
  io.read("/proc/{pid}/{name}") catch e {
    if is_hidden_or_gone(pid, e) { none } else { fail e }
  }
}

fn is_hidden_or_gone(pid: Int, failure: io.Error) -> Bool {
  failure.reason is :denied or has_exited(pid, failure)
}

// If a process goes away between an open and a read, the failure is ESRCH, which comes as :other.
pub fn has_exited(pid: Int, failure: io.Error) -> Bool {
  failure.reason is :missing or not io.exists("/proc/{pid}")
}
