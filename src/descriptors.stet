// System calls that are made in C. A Start's `extra_fds` would either put a lock at descriptor
// 3, which scripts redirect freely, or close the inherited descriptors below it, such as those of
// make's jobserver. Nor can std ask about a lock without trying to take it.
import glue
import ./marks { Mark }

pub port Descriptors {
  // Copies a descriptor to the first free number from `lowest` on, and returns that number.
  // Children inherit the copy.
  copy_for_children(number: i32, lowest: i32) -> i32 fails glue.LibraryError

  // Returns a process's descriptors whose paths end in this, or none if they can't be read. It's
  // quick enough to ask of every process, where reading each one's fdinfo isn't.
  ending_in(pid: Int, suffix: Str) readonly -> List<i32>?

  // The mark lasts as long as the hold that this copy carries.
  mark_copy(number: i32, mark: Mark) -> Bool

  // The copies are this process's holds. The latest is closed first.
  close_copies()

  // The mark lasts until it's taken off, or this process exits. Children don't inherit it.
  mark_folder(path: [u8], mark: Mark) -> Bool
  unmark_folder()

  // These marks last until this process exits. Children don't inherit them. The second goes on
  // /proc/self/stat, and any number of those take one descriptor.
  mark_file(path: [u8], mark: Mark) -> Bool
  mark_process(mark: Mark) -> Bool

  // It's false too if the path can't be read.
  is_marked(path: [u8], mark: Mark) readonly -> Bool
}
