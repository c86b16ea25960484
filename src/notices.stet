// The notices by which waiting requests learn of each other.
//
// A request posts its notice on the board of the folder that it waits in, which is that folder's
// `waiting`. So whoever waits for a request is on the board of a folder where it holds something.
// It only reads the other folders' boards, and never writes there.
import codec
import file_details
import io
import json
import system
import ./deadlock { Waiter }
import ./lock_folder
import ./procfs { FileId }

// Anything on a board that has another kind of name is someone else's.
pub type Name = Text where it.size == 32 and it.bytes.all(c => c is '0'..='9' | 'a'..='f')

// It counts for as long as its file is open.
pub type Notice { board: Path, name: Name, file: io.File }

pub type Board { id: FileId, path: Path, is_own: Bool }

// Returns none if the time runs out.
pub fn post(folder: Path, own: Waiter, timeout: Duration) -> Notice? {
  board: Path = "{folder}/waiting"
  io.make_folders(board, durable: false)
  name = Name.of(codec.hex(Random.bytes(16))) else panic("16 bytes are 32 hex digits")

  // The lock shows that the notice's writer is alive. It comes first, so that a notice with
  // contents and no lock is sure to be stale.
  file = io.create_new("{board}/{name}", none)
  file.lock(timeout) catch io.Error { reason: :busy, .. } { return none }
  file.add(json.encode(own))
  Notice { board, name, file }
}

pub fn Notice.withdraw(take self) {
  remove(@board, @name)
  (take @file).close()
}

pub fn remove(board: Path, name: Name) { io.remove("{board}/{name}", durable: false) }

// Returns the boards of all who may be waiting for `own`, even through others, and who's on them.
pub fn Notice.survey(self, own: Waiter) -> (List<Board>, List<Waiter>) {
  own_id = FileId.of(file_details.metadata(@board, true) else fail io.error(@board, :missing))
  var boards: List<Board> = [Board { id: own_id, path: @board, is_own: true }]
  var tried = Set<Text>()
  add_boards(edit boards, edit tried, own.other_folders)
  loop {
    others = @others(boards)
    known = boards.size
    for other in others { add_boards(edit boards, edit tried, other.other_folders) }
    if boards.size == known { return (boards, others) }
  }
}

fn add_boards(edit boards: List<Board>, edit tried: Set<Text>, folders: [Text]) {
  for folder in folders {
    if tried.has(folder) { continue }
    tried.add(folder)

    // A folder has no board until something has waited in it.
    path: Path = "{system.any_path(folder)}/waiting"
    opened = io.Folder.open_to_read(path) catch e {
      if procfs.is_out_of_reach(e) { continue }
      fail e
    }

    id = FileId.of(file_details.metadata_of(opened))
    if not boards.any(board => board.id == id) { boards.push(Board { id, path, is_own: false }) }
  }
}

// All the names are listed before any is read. So these requests were all there at one moment, and
// a circle among them is a real one.
pub fn Notice.others(self, boards: [Board]) -> List<Waiter> {
  var listed = List<(Board, Name)>(), others = List<Waiter>()
  for board in boards {
    names = io.list_names(board.path) catch e {
      if board.may_skip(e) { continue } else { fail e }
    }

    for name in names.filter_map(each => Name.of(each)) {
      if name != @name { listed.push((board, name)) }
    }
  }

  for (board, name) in listed {
    other = board.read(name) catch e {
      if board.may_skip(e) { continue } else { fail e }
    }

    others.push(other else continue)
  }

  others
}

fn Board.may_skip(self, failure: io.Error) -> Bool {
  not @is_own and procfs.is_out_of_reach(failure)
}

// Returns none if the notice's writer was killed, and then removes it from the request's own board.
fn Board.read(self, name: Name) -> Waiter? {
  notice = io.open("{@path}/{name}") catch io.Error { reason: :missing, .. } { return none }
  notice.lock(0s, shared: true) catch io.Error { reason: :busy, .. } {
    // If it's only partly written, its writer has yet to read the notices, and will see ours.
    contents = notice.read_all() catch io.Error { reason: :changed, .. } { return none }
    return json.try_decode<Waiter>(try contents.utf8())
  }

  if @is_own and notice.size() > 0 { remove(@path, name) }
  none
}

// Keeps out any request whose own board is among these. It's exclusive only on this request's own,
// and everyone locks them in one order. Returns none if the time runs out.
pub fn lock_boards(boards: [Board], timeout: Duration) -> List<io.Lock>? {
  started = Clock.monotonic()
  var locks = List<io.Lock>()
  for board in boards.sorted_by(board => (board.id.device, board.id.inode)) {
    lock = board.lock(lock_folder.time_left(timeout, started)) catch e {
      if e.reason is :busy { return none }
      if board.may_skip(e) { continue } else { fail e }
    }

    locks.push(lock)
  }

  locks
}

fn Board.lock(self, timeout: Duration) -> io.Lock {
  if @is_own { return io.lock("{@path}/", timeout) }
  io.Folder.open_to_read(@path).lock(timeout, shared: true)
}
