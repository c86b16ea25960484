// A system call that's made in C. A Start's `extra_fds` would either put a lock at descriptor
// 3, which scripts redirect freely, or close the inherited descriptors below it, such as those of
// make's jobserver.
import glue

pub port Descriptors {
  // Copies a descriptor to the first free number from `lowest` on. Children inherit the copy.
  copy_for_children(number: i32, lowest: i32) fails glue.LibraryError
}
