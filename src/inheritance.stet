// Finds out what this process has inherited, and words it for the next one.
import exec
import json
import system
import ./ancestry { Ancestry }
import ./chain { Chain, Lineage, Link, asking_script }
import ./deadlock { PlacedHold, Waiter }
import ./denial { Denial, Reason }
import ./file_id { FileId }
import ./lock_folder { OwnedHold }
import ./proc_locks { Flock }
import ./processes
import ./reach { is_out_of_reach }
import ./records { Asker }
import ./rules { Hold, Mode }
import ./script { Script }

// `lineage` has the scripts between the chain's last link and this wrapper, whose ID is `wrapper`.
// `flocks` are the ones that it inherited.
pub data Inheritance {
  chain: Chain,
  lineage: Lineage,
  wrapper: Int,
  flocks: List<Flock>,
  ancestry: Ancestry,
}

// `kept_out` is the first of a request's holds that would wait for one of these.
pub data Presumption { holds: List<OwnedHold>, kept_out: Hold }

// `told` is what the variable says.
pub fn discover(folder: Path, told: [Link]) -> Inheritance {
  // What's held is exactly what this process's own descriptors carry. Nothing that an ancestor has,
  // or that the variable says, is among it.
  claim if succeeds {
    any proc_locks.own_locked_descriptors returned descriptors {
      any lock_folder.holds_among(locks, flocks) returned proven {
        locks == folder
          and flocks == descriptors.map(descriptor => descriptor.flock)
          and result.chain.held == proven.map(owned => owned.hold)
      }
    }
  }

  // Every hold that it's told of, or finds in an ancestor, joins the chain, where a descriptor has
  // to back it.
  claim if succeeds { lock_folder.identity(folder) returned result.chain.folder }
  claim if succeeds { told.is_prefix_of(result.chain.links) }

  claim if succeeds {
    any Ancestry.of returned above {
      any lock_folder.holds_among(locks, flocks) returned found {
        locks == folder and flocks == above.flocks and every owned in found {
          mentions(result.chain.links, result.chain.folder, owned.hold)
        }
      }
    }
  }

  folder_id = lock_folder.identity(folder)
  own = processes.own_stat()
  flocks = proc_locks.own_locked_descriptors().map(descriptor => descriptor.flock)
  inherited = lock_folder.holds_among(folder, flocks)

  var links: List<Link> = told

  // A wrapper in the chain has already looked at the processes above it.
  wrappers = links.filter(link => link.folder == folder_id).map(link => link.wrapper)
  ancestors = processes.ancestors(own, wrappers)

  // An ancestor's hold joins the chain even if neither the variable nor its descriptor got here, as
  // under sudo. The request is then refused, where it might otherwise wait for that ancestor.
  above = Ancestry.of(folder, own, ancestors, flocks)
  ancestral = lock_folder.holds_among(folder, above.flocks)
  add_links(edit links, folder_id, inherited)
  add_links(edit links, folder_id, ancestral)

  Inheritance {
    lineage: find_lineage(own, ancestors, links),
    chain: Chain { folder: folder_id, links, held: inherited.map(owned => owned.hold) },
    wrapper: own.pid,
    flocks,
    ancestry: above,
  }
}

spec fn mentions(links: [Link], folder: FileId, hold: Hold) -> Bool {
  any link in links { link.folder == folder and link.hold == hold }
}

fn add_links(edit links: List<Link>, folder: FileId, holds: [OwnedHold]) {
  claim (old links).is_prefix_of(links)
  claim if succeeds {
    every owned in holds { mentions(links, folder, owned.hold) }
  }

  for owned in holds {
    if not links.any(link => link.folder == folder and link.hold == owned.hold) {
      links.push(rebuilt_link(folder, owned))
    }
  }
}

// Returns none if the variable is damaged.
pub fn links_in_variable() -> List<Link>? {
  text = Env.get("NESTLOCK_CHAIN") else return []
  if text.is_empty() { return [] }
  json.try_decode<List<Link>>(text)
}

// Returns no links if another process's variable is damaged, or can't be read.
pub fn links_given_to(pid: Int) -> List<Link> {
  json.try_decode<List<Link>>(processes.variable(pid, "NESTLOCK_CHAIN") else return []) else []
}

// For a hold that the variable doesn't mention, as after `env -i` or beneath flock(1).
fn rebuilt_link(folder: FileId, owned: OwnedHold) -> Link {
  claim if succeeds { result.folder == folder and result.hold == owned.hold }

  asking = Script.of_process(processes.stat(owned.owner)?.parent else owned.owner)
  Link { folder, hold: owned.hold, lineage: [asking], wrapper: owned.owner, program: none }
}

// Returns the scripts between the nearest wrapper in the chain and this one, or else its parent.
fn find_lineage(own: processes.Stat, ancestors: [Int], links: [Link]) -> Lineage {
  for depth, pid in ancestors {
    previous = links.last_where(link => link.wrapper == pid) else continue
    if depth > 0 {
      return ancestors[..depth].reversed().map(each => Script.of_process(each))
    }

    // The previous wrapper's command has become this process, as with `exec nestlock`.
    if previous.program is some(name) { return [Script { name, pid: own.pid }] }
    break
  }

  [Script.of_process(own.parent)]
}

// Describes a request that has to wait. It counts the holds of every folder, and an ancestor's too,
// since a hold whose descriptor didn't get here only has a request refused in its own folder.
pub fn as_waiter(folder: Path, wanted: Hold, chain_lines: [Text]) -> Waiter {
  claim if succeeds {
    result.wanted.hold == wanted and lock_folder.identity(folder) returned result.wanted.folder
  }

  flocks = ancestry.current_flocks(folder)
  own_id = lock_folder.identity(folder)
  var held = placed_holds(folder, own_id, flocks), other_folders = List<Text>()
  for name in lock_folder.folders_among(flocks) {
    other = system.any_path(name)
    {
      id = lock_folder.identity(other)
      if id == own_id { continue }
      held.append(placed_holds(other, id, flocks))
      other_folders.push(name)
    } catch e {
      if not is_out_of_reach(e) { fail e }
    }
  }

  Waiter { held, other_folders, wanted: PlacedHold { folder: own_id, hold: wanted }, chain_lines }
}

fn placed_holds(folder: Path, id: FileId, flocks: [Flock]) -> List<PlacedHold> {
  lock_folder.holds_among(folder, flocks).map(owned => PlacedHold { folder: id, hold: owned.hold })
}

// Returns the holds that an ancestor is presumed to have, if they'd keep any of these out.
pub fn Inheritance.presumption(self, folder: Path, wanted: [Hold]) -> Presumption? {
  claim if succeeds and result is some(found) { wanted.has(found.kept_out) }

  flocks = @ancestry.presumed(folder, held => wanted.any(hold => hold.conflicts_with(held)))
  holds = lock_folder.holds_among(folder, flocks)
  kept_out = try wanted.first_where(hold => holds.any(owned => hold.conflicts_with(owned.hold)))
  Presumption { holds, kept_out }
}

// Puts those holds in the chain, so that the refusal shows them.
pub fn Inheritance.add_presumed(edit self, presumption: Presumption) {
  add_links(edit @chain.links, @chain.folder, presumption.holds)
}

// Returns the chain's lines for a request for this lock.
pub fn Inheritance.lines(self, lock: Str, mode: Mode) -> List<Text> {
  @chain.lines(@lineage, lock, mode)
}

pub fn Inheritance.denial(self, take reason: Reason, lock: Str, mode: Mode) -> Denial {
  Denial { reason, chain_lines: @lines(lock, mode) }
}

pub fn Inheritance.asker(self, hold: Hold, command_line: [Text]) -> Asker {
  outer = @chain.links.last_where(link => {
    link.folder == @chain.folder and link.hold.lock == hold.lock
  })

  Asker {
    script: asking_script(@lineage),
    wrapper: @wrapper,
    outer: outer?.wrapper,
    program: script.name_of(command_line),
  }
}

// Adds a hold that this wrapper has taken. Its next follows straight on, from the same script.
pub fn Inheritance.add_taken(edit self, hold: Hold, command_line: [Text]) {
  @chain.links.push(Link {
    folder: @chain.folder,
    hold,
    lineage: @lineage,
    wrapper: @wrapper,
    program: script.name_of(command_line),
  })

  @chain.held.push(hold)
  @lineage = [asking_script(@lineage)]
}

// Returns the variable for a command that runs with these holds.
pub fn Inheritance.variable(self) -> exec.EnvVar {
  exec.any_env("NESTLOCK_CHAIN", json.encode(@chain.links))
}
