// Which mark means what.
//
// A mark is a shared fcntl lock on one byte. Like an flock, it lasts until the last copy of its
// descriptor is closed, and any user can ask the kernel about it. But it keeps no flock out, and no
// other mark. Running calls read each other's, even an earlier version's, so no byte can be moved.
//
//   On               Bytes                    Which says that
//   /proc/PID/stat   0                        the process is a wrapper
//                    the rest below 2^22      it's outside the hold of the parent with that ID
//                    multiples of 2^22        it has locked the file with that inode
//   a lock's file    below 2^62               the record with that number is a current hold's
//                    2^62 and up              the wrapper with that ID took a hold on it
//   the folder       below 2^62               the record with that number is a current waiter's
import ./file_id { FileId }

// Linux's process IDs are all below this.
const pid_limit = 1 << 22

// Inodes that differ by a multiple of this have one mark.
const inode_limit = 1 << 39

const first_signature = 1 << 62

// The byte's offset.
pub type Mark = Int where it >= 0
pub type RecordMark = Int where 0 <= it < first_signature

pub const wrapper: Mark = 0

pub fn disowned_by(parent: Int) -> Mark { Mark(parent) }

pub fn locked_file(file: FileId) -> Mark { (1 + file.inode.floor_mod(inode_limit)) * pid_limit }

// It ends in its wrapper's ID, so that a crowd of waiters can be told without reading their
// records.
pub fn new_record(pid: Int) -> RecordMark {
  Random.below(first_signature / pid_limit) * pid_limit + pid
}

pub fn wrapper_of(mark: RecordMark) -> Int { mark % pid_limit }

pub fn signed_by(pid: Int) -> Mark { Mark(first_signature + pid) }

// No mark can be taken for one of another kind that goes on the same file.
pub proof fn no_two_kinds_collide(pid: Int, file: FileId, record: RecordMark) {
  require 0 < pid < pid_limit
  claim wrapper < disowned_by(pid) < locked_file(file)
  claim record < signed_by(pid)
}
