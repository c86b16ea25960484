// The folder that has the ranking, and a file for each level of each lock.
import codec
import error
import exec
import file_details
import io
import sha256
import system
import ./descriptors { Descriptors }
import ./file_id { FileId }
import ./proc_locks { Flock }
import ./ranking { Ranking }
import ./rules { Hold, Mode }
import ./sharing
import ./signatures
import ./timeouts { time_left }

// Scripts name descriptors up to 9 themselves, and shells pick from 10 up and from 63 down.
const lowest_lock_descriptor = 100

pub fn read_ranking(folder: Path) -> Ranking {
  path: Path = "{folder}/ranks"
  Ranking.parse(io.read_text(path)) catch ranking.BadLine(line) {
    fail error.other("{path}: line {line.number}: {system.unquoted_line(line.mistake.message)}")
  }
}

pub fn identity(folder: Path) -> FileId {
  FileId.of(file_details.metadata(folder, true) else fail io.error(folder, :missing))
}

// The file for one level of one lock, which a hold of either mode may be on.
pub data LockFile { lock: Text, level: Size }

pub fn LockFile.of(hold: Hold) -> LockFile { LockFile { lock: hold.lock, level: hold.level } }

pub fn LockFile.hold(self, mode: Mode) -> Hold { Hold { lock: @lock, level: @level, mode } }

pub fn LockFile.name(self) -> Text { "{@lock}.{@level}.lock" }

fn LockFile.named(name: Str) -> LockFile? {
  (lock, some(digits)) = (try name.strip_suffix(".lock")).cut_last('.') else return none
  file = LockFile { lock, level: try u32.of(try digits.to_int()) }
  if file.name() == name { file } else { none }
}

// The name that README.md gives a hold's file, and that flock(1) would be given.
spec fn is_file_of(name: Str, hold: Hold) -> Bool {
  name.bytes == hold.lock.bytes + "." + signed_decimal(hold.level) + ".lock"
}

pub fn file_name(hold: Hold) -> Text {
  claim is_file_of(result, hold)

  LockFile.of(hold).name()
}

// Returns a path as C takes it.
pub fn raw_path(folder: Path, name: Str) -> List<u8> {
  system.raw_name_bytes("{folder.display()}/{name}")
}

// Stands for a hold's file in the names of others, since a lock's own name may leave no room for
// more.
pub fn digest(hold: Hold) -> Text { codec.hex(sha256.sha256(file_name(hold))[..16]) }

// Two holds have one file's name exactly if they're of the same lock and level, even where a lock's
// own name has dots and digits in it. So holds conflict in the rules exactly when flock keeps them
// apart.
pub proof fn each_hold_has_its_own_file(first: Hold, second: Hold) {
  claim (file_name(first) == file_name(second))
    == (first.lock == second.lock and first.level == second.level)
  claim first.conflicts_with(second)
    == (file_name(first) == file_name(second)
      and not (first.mode is :shared and second.mode is :shared))
}

fn hold_on_file(name: Str, mode: Mode) -> Hold? {
  claim if result is some(hold) { is_file_of(name, hold) and hold.mode == mode }

  (try LockFile.named(name)).hold(mode)
}

// So a hold that was taken is recognized by its file's name.
proof fn a_file_name_reads_back(name: Str, hold: Hold) {
  require is_file_of(name, hold) and hold.level <= 0xffff_ffff
  claim hold_on_file(name, hold.mode) == hold
}

// `owner` is the process that acquired the hold.
pub data OwnedHold { hold: Hold, owner: Int }

// Returns the holds that these flocks amount to, leaving out those on any other files. Files are
// compared by identity, so the folder may be reached through a link or a bind mount.
pub fn holds_among(folder: Path, flocks: [Flock]) -> List<OwnedHold> {
  claim if succeeds {
    if flocks.is_empty() {
      result.is_empty()
    } else {
      any names_by_id(locks) returned names {
        locks == folder and are_holds_of(result, flocks, names)
      }
    }
  }

  if flocks.is_empty() { [] } else { holds_of(flocks, names_by_id(folder)) }
}

fn names_by_id(folder: Path) -> Map<FileId, Text> {
  var names = Map<FileId, Text>()
  for name in io.list_names(folder) {
    if not name.ends_with(".lock") { continue }
    names[FileId.of(file_details.metadata("{folder}/{name}", false) else continue)] = name
  }

  names
}

pub fn files_by_id(folder: Path) -> Map<FileId, LockFile> {
  Map.of_pairs(names_by_id(folder).filter_map((id, name) => (id, try LockFile.named(name))))
}

// Whether the flock is on this hold's own file, in its mode.
spec fn carries(flock: Flock, hold: Hold, names: Map<FileId, Text>) -> Bool {
  flock.mode == hold.mode and names.get(flock.file) is some(name) and is_file_of(name, hold)
}

// No hold is made up, and none is left out.
spec fn are_holds_of(holds: [OwnedHold], flocks: [Flock], names: Map<FileId, Text>) -> Bool {
  (every owned in holds {
    any flock in flocks { carries(flock, owned.hold, names) }
  })
    and every flock in flocks {
      every hold: Hold {
        if hold.level <= 0xffff_ffff and carries(flock, hold, names) {
          any owned in holds { owned.hold == hold }
        }
      }
    }
}

fn holds_of(flocks: [Flock], names: Map<FileId, Text>) -> List<OwnedHold> {
  claim are_holds_of(result, flocks, names)

  var holds = List<OwnedHold>()
  for flock in flocks {
    name = names.get(flock.file) else continue
    found = hold_on_file(name, flock.mode)
    prove every own: Hold {
      if own.level <= 0xffff_ffff and carries(flock, own, names) { found == own }
    } by {
      a_file_name_reads_back(name, own)
    }

    hold = found else continue
    holds.push_unique(OwnedHold { hold, owner: flock.owner })
  }

  holds
}

// Returns the paths of the folders in which these flocks may amount to holds.
pub fn folders_among(flocks: [Flock]) -> List<Text> {
  var folders = List<Text>(), located = Set<FileId>()
  for flock in flocks {
    if located.has(flock.file) { continue }
    path = flock.path() else continue
    located.add(flock.file)

    (folder, some(name)) = path.cut_last('/') else continue
    if LockFile.named(name) is not none { folders.push_unique("{folder}/") }
  }

  folders
}

// Waits for the hold, and returns the descriptor that passes it down, or none if the time runs out.
// It lasts until this process, and every process that inherits it, has closed that descriptor.
// Nothing ever unlocks it, since that would also take it from a descendant that's still running.
pub fn acquire(folder: Path, hold: Hold, timeout: Duration) -> i32? {
  // It only ever locks the hold's own file, in the hold's own mode.
  claim before io.Folder.open_to_write(locks, name, create, _, _) {
    not create and name == file_name(hold) and any io.Folder.open_to_edit(path) returned opened {
      path == folder and identical(opened, locks)
    }
  }

  claim before io.Folder.open(locks, name) {
    name == file_name(hold) and any io.Folder.open_to_edit(path) returned opened {
      path == folder and identical(opened, locks)
    }
  }

  claim before io.File.lock(file, _, shared) {
    shared == (hold.mode is :shared)
      and ((any io.Folder.open_to_write returned opened { identical(opened, file) })
        or any io.Folder.open returned opened { identical(opened, file) })
  }

  // A file that the folder lists is only locked under the name by which it'll be recognized.
  claim before io.File.lock(file, _, _) {
    any names_by_id(locks) returned names {
      locks == folder and any file_details.metadata_of<io.File>(asked) returned found {
        identical(asked, file)
          and (names.get(FileId.of(found)) else file_name(hold)) == file_name(hold)
      }
    }
  }

  // It only gives up if the file was still busy after all the time that was left.
  claim before io.File.lock(_, patience, _) { last time_left(timeout, _) returned patience }
  claim if succeeds and result is none { io.File.lock failed io.Error { reason: :busy, .. } }

  // It reports success exactly when it has passed down a file that it had just locked.
  claim if succeeds { (result is not none) == (pass_down returned _) }
  claim if succeeds and result is some(descriptor) { pass_down returned descriptor }
  claim before pass_down(file) {
    any io.File.lock(locked, _, _) returned _ { identical(locked, file) }
  }

  name = file_name(hold)
  started = Clock.monotonic()
  loop {
    // A Folder follows no link. One would give two holds one file.
    file = open_lock_file(io.Folder.open_to_edit(folder), name)
    opened = file_details.metadata_of(file)

    // So would a hard link, or a disk that ignores case. Only one of a file's names may be used.
    if names_by_id(folder).get(FileId.of(opened)) is some(other) and other != name {
      fail error.other("{file.name}: it's the same file as {other}, and each hold needs its own")
    }

    remaining = time_left(timeout, started)
    file.lock(remaining, shared: hold.mode is :shared) catch io.Error { reason: :busy, .. } {
      return none
    }

    // A file that was removed during the wait no longer keeps anyone out.
    if file_details.metadata("{folder}/{name}", false) is some(current)
        and current.is_same_file(opened) {
      return pass_down(file)
    }
  }
}

// NFS only locks a file exclusively if it's open to write. Elsewhere reading will do, as it has to
// for a file that another user made by flock(1).
fn open_lock_file(locks: io.Folder, name: Str) -> io.File {
  loop {
    return locks.open_to_write(name, create: false) catch e {
      if e.reason is not :missing | :denied { fail e }

      // Even if the file is there, this fails for a user who can't write the folder.
      _ = sharing.make_file(locks, name, _ => {})
      if e.reason is :missing { continue }
      locks.open(name)
    }
  }
}

fn pass_down(file: io.File) -> i32 {
  claim if succeeds { Descriptors.copy_for_children returned result }
  claim before Descriptors.copy_for_children(number, _) {
    any proc_locks.own_locked_descriptors returned descriptors {
      any file_details.metadata_of<io.File>(asked) returned found {
        identical(asked, file) and any each in descriptors {
          each.number == number and each.flock.file == FileId.of(found)
        }
      }
    }
  }

  // The runtime unlocks a file as it closes it, unless the file has been lent for children.
  if Exec.from_file(file.handle, 0) is :failed(reason) { fail file.error(reason) }

  id = FileId.of(file_details.metadata_of(file))
  descriptor = proc_locks.own_locked_descriptors().first_where(each => each.flock.file == id)
    else fail error.other(
      "{file.name}: the kernel doesn't show its lock, so children couldn't verify it"
    )

  passed = Descriptors.copy_for_children(descriptor.number, lowest_lock_descriptor) catch e {
    fail error.other(
      "{file.name}: can't pass the lock down at descriptor {lowest_lock_descriptor} or above: {e.message}"
    )
  }

  signatures.sign_hold(descriptor.flock, passed)
  passed
}
