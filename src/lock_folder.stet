// The folder that has the ranking, and a file for each level of each lock.
import error
import exec
import file_details
import io
import system
import ./descriptors { Descriptors }
import ./procfs { FileId, Flock }
import ./ranking { Ranking }
import ./rules { Hold, Mode }

// Scripts name descriptors up to 9 themselves, and shells pick from 10 up and from 63 down.
const lowest_lock_descriptor = 100

pub fn read_ranking(folder: Path) -> Ranking {
  path: Path = "{folder}/ranks"
  Ranking.parse(io.read_text(path)) catch ranking.BadLine(line) {
    fail error.other("{path}: line {line.number}: {system.unquoted_line(line.mistake.message)}")
  }
}

pub fn identity(folder: Path) -> FileId {
  FileId.of(file_details.metadata(folder, true) else fail io.error(folder, :missing))
}

fn file_name(hold: Hold) -> Text { "{hold.lock}.{hold.level}.lock" }

fn hold_on_file(name: Str, mode: Mode) -> Hold? {
  (lock, some(digits)) = (try name.strip_suffix(".lock")).cut_last('.') else return none
  hold = Hold { lock, level: try u32.of(try digits.to_int()), mode }
  if file_name(hold) == name { hold } else { none }
}

// `owner` is the process that acquired the hold.
pub data OwnedHold { hold: Hold, owner: Int }

// Returns the holds that these flocks amount to, leaving out those on any other files. Files are
// compared by identity, so the folder may be reached through a link or a bind mount.
pub fn holds_among(folder: Path, flocks: [Flock]) -> List<OwnedHold> {
  var holds = List<OwnedHold>()
  if flocks.is_empty() { return holds }

  var names = Map<FileId, Text>()
  for name in io.list_names(folder) {
    if not name.ends_with(".lock") { continue }
    names[FileId.of(file_details.metadata("{folder}/{name}", false) else continue)] = name
  }

  for flock in flocks {
    hold = hold_on_file(names.get(flock.file) else continue, flock.mode) else continue
    holds.push_unique(OwnedHold { hold, owner: flock.owner })
  }

  holds
}

// Returns the paths of the folders in which these flocks may amount to holds.
pub fn folders_among(flocks: [Flock]) -> List<Text> {
  var folders = List<Text>(), located = Set<FileId>()
  for flock in flocks {
    if located.has(flock.file) { continue }
    path = flock.path() else continue
    located.add(flock.file)

    (folder, some(name)) = path.cut_last('/') else continue
    if hold_on_file(name, flock.mode) is not none { folders.push_unique("{folder}/") }
  }

  folders
}

// Waits for the hold, and returns false if the time runs out. It then lasts until this process, and
// every process that inherits its descriptor, has exited. Nothing ever unlocks it, since that would
// also take it from a descendant that's still running.
pub fn acquire(folder: Path, hold: Hold, timeout: Duration) -> Bool {
  path: Path = "{folder}/{file_name(hold)}"
  started = Clock.monotonic()
  loop {
    // A link would give two holds one file, and its hold couldn't be found by name.
    if file_details.metadata(path, false)?.kind is some(:link) { fail io.error(path, :link) }

    file = io.open_to_write(path, durable: false)
    remaining = max(timeout - (Clock.monotonic() - started), 0s)
    file.lock(remaining, shared: hold.mode is :shared) catch io.Error { reason: :busy, .. } {
      return false
    }

    // A file that was removed during the wait no longer keeps anyone out.
    locked = file_details.metadata_of(file)
    if file_details.metadata(path, true) is some(current) and current.is_same_file(locked) {
      pass_down(file, FileId.of(locked))
      return true
    }
  }
}

fn pass_down(file: io.File, id: FileId) {
  // The runtime unlocks a file as it closes it, unless the file has been lent for children.
  if Exec.from_file(file.handle, 0) is :failed(reason) { fail file.error(reason) }

  descriptor = procfs.own_locked_descriptors().first_where(each => each.flock.file == id)
    else fail error.other(
      "{file.name}: the kernel doesn't show its lock, so children couldn't verify it"
    )

  Descriptors.copy_for_children(descriptor.number, lowest_lock_descriptor) catch e {
    fail error.other(
      "{file.name}: can't pass the lock down at descriptor {lowest_lock_descriptor} or above: {e.message}"
    )
  }
}
