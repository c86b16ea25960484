import cli
import io
import tasks
import ./arguments
import ./command
import ./descriptors
import ./exit_codes
import ./lock_folder
import ./messages
import ./notices
import ./own_children
import ./queue
import ./records
import ./sharing
import ./status
import ./waiting
import ./wrapper

// There's no other way to take a hold or to run a command, so `wrapper.run`'s claims cover them
// all.
claim never uses lock_folder.acquire except [waiting.Wait.take_hold]
claim never uses waiting.Wait.take_hold except [wrapper.run]
claim never uses command.run except [wrapper.run]

claim never uses programs except [
  command.run,
  lock_folder.acquire,
  descriptors.Descriptors,
  own_children.OwnChildren,
]

// Only the listing and the reports read a record, so none decides who gets a lock.
claim never uses records.read_one except [status.lines, status.in_its_way]

// That would also take the lock from a descendant that's still running.
claim never uses io.File.unlock

// Only a file that's named like a notice, a place in line or a record, or this process's own draft,
// is ever removed.
claim never uses io.remove

claim never uses io.Folder.remove except [
  notices.remove,
  queue.remove,
  records.remove,
  sharing.publish,
]

// These would make a file or a folder with the permissions that the umask gives it.
claim never uses io.create_new
claim never uses io.make_folders
claim never uses io.Folder.create_new except [sharing.make_file, sharing.make_read_only]
claim never uses io.Folder.make_folders except [sharing.make_folder]

fn show_status(folder: Path, only: List<Text>?) -> u8 {
  // It only reads, and doesn't so much as try a lock.
  claim never uses files except [
    files.read,
    descriptors.Descriptors.ending_in,
    descriptors.Descriptors.is_marked,
  ]
  claim never uses io.File.lock
  claim never uses io.Folder.lock
  claim never uses io.lock

  ranking = lock_folder.read_ranking(folder)
  locks: List<Text> = if only is some(names) { ranking.in_order(names) } else { copy ranking.locks }
  if locks.first_where(lock => ranking.rank(lock) is none) is some(lock) {
    io.print_error("nestlock: {messages.refusal(:undeclared, lock, ranking)}")
    return exit_codes.refused
  }

  text = status.lines(folder, locks).map(line => "{line}\n").join("")
  io.write_stdout(text) catch io.Error { reason: :closed, .. } { return exit_codes.closed_pipe }
  0
}

fn run_command_line() -> u8 {
  match arguments.read() {
    :run(request) => wrapper.run(request)
    :show_status(folder, locks) => show_status(folder, locks)
  }
}

fn main() {
  code = run_command_line() catch e {
    match e {
      cli.Error(mistake) => cli.report(mistake)
      else => io.report(exit_codes.failed, "nestlock: {e}")
    }
  }

  // This is only for speed. If main returns, the runtime starts a thread as it shuts down, which
  // adds about 3% to a call.
  tasks.quit(code)
}
