// Tells the process that took a hold from a later one with the same ID, without reading either's
// descriptors.
//
// A wrapper marks its own /proc/PID/stat, to say that it is one and which files it has locked.
// Those marks end with it. It also signs each hold with its ID, and that lasts as long as the hold.
import ./descriptors { Descriptors }
import ./marks
import ./proc_locks { Flock }

// A wrapper that can't do this is judged like any other process.
pub fn announce_wrapper() { _ = Descriptors.mark_process(marks.wrapper) }

// Says that this process took the flock.
fn vouch_for(flock: Flock) -> Bool { Descriptors.mark_process(marks.locked_file(flock.file)) }

// For those that this process took before its exec, as `flock --no-fork` does.
pub fn vouch_for_own(inherited: [Flock], own_pid: Int) {
  for flock in inherited {
    if flock.owner == own_pid { _ = vouch_for(flock) }
  }
}

// `descriptor` is the copy by which the hold is passed down.
pub fn sign_hold(flock: Flock, descriptor: i32) {
  if vouch_for(flock) {
    _ = Descriptors.mark_copy(descriptor, marks.signed_by(flock.owner))
  }
}

pub fn is_wrapper(pid: Int) -> Bool { Descriptors.is_marked("/proc/{pid}/stat", marks.wrapper) }

// Whether the wrapper that now has the flock's owner's ID is the process that took it.
pub fn is_vouched_for(flock: Flock) -> Bool {
  Descriptors.is_marked("/proc/{flock.owner}/stat", marks.locked_file(flock.file))
}

// Whether a wrapper took the flock. `path` is its file's.
pub fn is_signed(flock: Flock, path: [u8]) -> Bool {
  Descriptors.is_marked(path, marks.signed_by(flock.owner))
}
