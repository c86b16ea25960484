// Finds out who is behind a hold: the script that asked for it, and its command or else its heirs.
//
// An ID may have been reused, so a process is only named if it was seen to have the hold, or is
// hidden from this user.
import unix
import ./census { Holding }
import ./chain { Link, asking_script }
import ./file_id { FileId }
import ./inheritance
import ./listing { Entry, Kin, State }
import ./processes { Stat }
import ./records { Found }
import ./script { Script }

// `everyone` has all the processes, once a wrapper's command has had to be looked for among them.
pub data Search { folder: FileId, hidden: Set<Int>, everyone: List<Stat>? = none }

pub fn Search.entry(edit self, holding: Holding, found: Found?) -> Entry {
  owner = @owner(holding)

  // A record that disagrees with the kernel has the IDs of another PID namespace.
  if found is some(kept) and (owner is none or owner?.pid == kept.record.asker.wrapper) {
    return @recorded_entry(holding, owner, kept)
  }

  link = @link(holding)
  Entry {
    hold: holding.hold,
    script: link.map(told => asking_script(told.lineage))
      else if owner is some(process) { named(process.parent) } else { none },
    state: @state(holding, owner, link?.program),
    age: none,
    began: owner?.started else 0,
    kin: Kin {
      wrapper: link?.wrapper else holding.flock.owner,
      holders: holding.holders,
      above: if owner is some(process) { ancestors(process.pid) } else { [] },
    },
  }
}

fn Search.recorded_entry(edit self, holding: Holding, owner: Stat?, found: Found) -> Entry {
  program = found.record.asker.program
  state: State = match found.command {
    some(command) if command.is_running() => :running(Script { name: program, pid: command.pid })
    some(_) => left_to(@heirs(holding))
    none if found.awaited is some(lock) => :waiting_for(lock)

    // Its wrapper is about to start the command or to note it, or was killed first.
    none => @state(holding, owner, program)
  }

  found.record.entry(holding.hold, state, holding.holders)
}

fn Search.owner(self, holding: Holding) -> Stat? {
  pid = holding.flock.owner
  if holding.holders.has(pid) or @hidden.has(pid) { processes.living(pid) } else { none }
}

// Returns what the hold's wrapper said of it in the variable. In a container, Linux gives 0 for a
// wrapper that's gone.
fn Search.link(self, holding: Holding) -> Link? {
  for pid in holding.holders {
    link = inheritance.links_given_to(pid).last_where(each => @is_of(each, holding)) else continue
    is_owner = holding.flock.owner == link.wrapper or holding.flock.owner == 0
    if is_owner and link.program is not none { return link }
  }

  none
}

fn Search.is_of(self, link: Link, holding: Holding) -> Bool {
  link.folder == @folder and link.hold == holding.hold
}

// Works out what no record says. `program` is what a wrapper is known to have been given to run.
fn Search.state(edit self, holding: Holding, owner: Stat?, program: Text?) -> State {
  if owner is some(process) {
    // Any other program took the lock for itself.
    is_wrapper = program is not none or is_named_as_wrapper(process.pid)
    command = if is_wrapper { @youngest_child(process.pid) } else { process }
    return :running(if command is some(found) { as_command(found.pid, program) } else { none })
  }

  // With its wrapper gone, the command can only be told by its name.
  heirs = @heirs(holding)
  heir = heirs.first_where(each => runs(each, program)) else return left_to(heirs)
  :running(as_command(heir.pid, program))
}

fn left_to(heirs: [Stat]) -> State { :left_to(heirs.filter_map(heir => named(heir.pid))) }

// A wrapper starts nothing after its command but its witness, which is a fork.
fn Search.youngest_child(edit self, wrapper: Int) -> Stat? {
  if @everyone is none {
    @everyone = processes.all_pids().filter_map(pid => processes.living(pid))
  }

  children = (try @everyone).filter(process => process.parent == wrapper and not process.is_fork)
  children.max_by(child => (child.started else panic("a living process has a start"), child.pid))
}

fn is_named_as_wrapper(pid: Int) -> Bool {
  name = base_name((named(pid) else return false).name)
  name is "nestlock" | "flock" or (Process.program_name() is :ok(own) and base_name(own) == name)
}

fn runs(process: Stat, program: Text?) -> Bool {
  not process.is_fork
    and program is some(name)
    and named(process.pid) is some(found)
    and base_name(found.name) == base_name(name)
}

// Returns the processes that have the hold, and whose parents don't.
fn Search.heirs(self, holding: Holding) -> List<Stat> {
  var heirs = List<Stat>()
  for pid in holding.holders {
    process = processes.living(pid) else continue
    if holding.holders.has(process.parent) { continue }
    top = @past_wrappers(process, holding)
    if not holding.holders.has(top.parent) { heirs.push_unique(top) }
  }

  heirs
}

// A wrapper's descriptors are hidden, but it has the hold if it comes no earlier in the chain.
fn Search.past_wrappers(self, process: Stat, holding: Holding) -> Stat {
  links = inheritance.links_given_to(process.pid)
  first = links.find_last_where(link => @is_of(link, holding)) else return process
  var top = process
  for link in reverse links[first..] {
    if link.wrapper == top.parent and @hidden.has(link.wrapper) {
      top = processes.living(link.wrapper) else break
    }
  }

  top
}

fn ancestors(pid: Int) -> List<Int> { processes.ancestors(processes.stat(pid) else return [], []) }

fn as_command(pid: Int, program: Text?) -> Script? {
  program.map(name => Script { name, pid }) else named(pid)
}

fn named(pid: Int) -> Script? {
  words = processes.command_line(pid)
  if words.is_empty() { none } else { Script { name: script.name_of(words), pid } }
}

fn base_name(path: Str) -> Str { path.cut_last('/').1 else path }
