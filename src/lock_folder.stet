// The folder that has the ranking, and a file for each level of each lock.
import error
import exec
import file_details
import io
import system
import ./descriptors { Descriptors }
import ./procfs { FileId }
import ./ranking { Ranking }
import ./rules { Hold }

// Scripts name descriptors up to 9 themselves, and shells pick from 10 up and from 63 down.
const lowest_lock_descriptor = 100

pub data TimedOut {}

pub fn read_ranking(folder: Path) -> Ranking {
  path: Path = "{folder}/ranks"
  Ranking.parse(io.read_text(path)) catch ranking.BadLine(line) {
    fail error.other("{path}: line {line.number}: {system.unquoted_line(line.mistake.message)}")
  }
}

fn file_name(hold: Hold) -> Text { "{hold.lock}.{hold.level}.lock" }

// Waits for the hold, or fails with TimedOut. It then lasts until this process, and every process
// that inherits its descriptor, has exited. Nothing ever unlocks it, since that would also take it
// from a descendant that's still running.
pub fn acquire(folder: Path, hold: Hold, timeout: Duration) {
  path: Path = "{folder}/{file_name(hold)}"
  started = Clock.monotonic()
  loop {
    file = io.open_to_write(path, durable: false)
    remaining = max(timeout - (Clock.monotonic() - started), 0s)
    file.lock(remaining, shared: hold.mode is :shared) catch io.Error { reason: :busy, .. } {
      fail TimedOut {}
    }

    // A file that was removed during the wait no longer keeps anyone out.
    locked = file_details.metadata_of(file)
    if file_details.metadata(path, true) is some(current) and current.is_same_file(locked) {
      return pass_down(file, FileId.of(locked))
    }
  }
}

fn pass_down(file: io.File, id: FileId) {
  // The runtime unlocks a file as it closes it, unless the file has been lent for children.
  if Exec.from_file(file.handle, 0) is :failed(reason) { fail file.error(reason) }

  descriptor = procfs.own_locked_descriptors().first_where(each => each.flock.file == id)
    else fail error.other(
      "{file.name}: the kernel doesn't show its lock, so children couldn't verify it"
    )

  Descriptors.copy_for_children(descriptor.number, lowest_lock_descriptor) catch e {
    fail error.other(
      "{file.name}: can't pass the lock down at descriptor {lowest_lock_descriptor} or above: {e.message}"
    )
  }
}
