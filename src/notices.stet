// The notices by which waiting requests learn of each other.
//
// A request posts its notice on the board of the folder that it waits in, which is that folder's
// `waiting`. So whoever waits for a request is on the board of a folder where it holds something.
// It only reads the other folders' boards, and never writes there.
import codec
import file_details
import io
import json
import system
import unix { FileInfo }
import ./deadlock { Waiter }
import ./file_id { FileId }
import ./reach { is_out_of_reach }
import ./sharing
import ./timeouts { time_left }

// Anything on a board that has another kind of name is someone else's.
pub type Name = Text where it.size == 32 and it.bytes.all(c => c is '0'..='9' | 'a'..='f')

// It counts for as long as its file is open.
pub type Notice { board: io.Folder, name: Name, file: io.File }

pub type Board { id: FileId, folder: io.Folder, is_own: Bool }

pub fn post(folder: Path, own: Waiter) -> Notice {
  board = open_own_board(folder)
  name = Name.of(codec.hex(Random.bytes(16))) else panic("16 bytes are 32 hex digits")

  // The lock shows that the notice's writer is alive.
  file = sharing.make_file(board, name, draft => {
    draft.lock(0s)
    draft.add(json.encode(own))
  }) else fail board.error(name, :exists)

  Notice { board, name, file }
}

// It can't where README.md says that permissions fall short.
pub fn can_post(folder: Path) -> Bool {
  _ = open_own_board(folder) catch io.Error { reason: :denied, .. } { return false }
  FileInfo.check_access("{folder}/waiting", :write) is not :failed(:denied)
}

fn open_own_board(folder: Path) -> io.Folder {
  sharing.make_folder(io.Folder.open_to_edit(folder), "waiting")
  io.Folder.open_to_edit("{folder}/waiting")
}

pub fn Notice.withdraw(take self) {
  remove(@board, @name)
  (take @file).close()
}

pub fn remove(board: io.Folder, name: Name) { board.remove(name, durable: false) }

// The requests on the boards of all who may be waiting for one request, even through others. That
// may include the request itself, and any that were killed since they were first read.
pub type Survey { pub readonly boards: List<Board>, by_name: Map<Name, Waiter> }

pub fn Survey.new() -> Survey { Survey { boards: [], by_name: Map() } }

pub fn Survey.size(self) -> Size { @by_name.size }

pub fn Survey.waiters(self) -> List<Waiter> { @by_name.values() }

// Returns whether anyone is new. A notice never changes, so only those are read.
pub fn Survey.update(edit self, folder: Path, own: Waiter) -> Bool {
  var boards: List<Board> = [Board.of(open_own_board(folder), true)]
  var tried = Set<Text>(), has_news = false
  add_boards(edit boards, edit tried, own.other_folders)
  for _, other in @by_name { add_boards(edit boards, edit tried, other.other_folders) }
  loop {
    known = boards.size
    if read_new(boards, edit @by_name) { has_news = true }
    for _, other in @by_name { add_boards(edit boards, edit tried, other.other_folders) }
    if boards.size == known { break }
  }

  @boards = boards
  has_news
}

fn add_boards(edit boards: List<Board>, edit tried: Set<Text>, folders: [Text]) {
  for folder in folders {
    if tried.has(folder) { continue }
    tried.add(folder)

    // A folder has no board until something has waited in it.
    opened = io.Folder.open_to_read("{system.any_path(folder)}/waiting") catch e {
      if is_out_of_reach(e) { continue }
      fail e
    }

    board = Board.of(opened, false)
    if not boards.any(known => known.id == board.id) { boards.push(board) }
  }
}

fn Board.of(take folder: io.Folder, is_own: Bool) -> Board {
  Board { id: FileId.of(file_details.metadata_of(folder)), folder, is_own }
}

// All the names are listed before any is read. So these requests were all there at one moment, and
// a circle among them is a real one.
pub fn read_all(boards: [Board]) -> List<Waiter> {
  var waiters = Map<Name, Waiter>()
  _ = read_new(boards, edit waiters)
  waiters.values()
}

// Makes `waiters` match what's on the boards, and returns whether it added any.
fn read_new(boards: [Board], edit waiters: Map<Name, Waiter>) -> Bool {
  var listed = Map<Name, read Board>()
  for board in boards {
    names = board.folder.list_names() catch e {
      if board.may_skip(e) { continue } else { fail e }
    }

    for name in names.filter_map(each => Name.of(each)) { listed[name] = board }
  }

  waiters.retain((name, _) => listed.has(name))
  known = waiters.size
  for name, board in listed {
    if waiters.has(name) { continue }
    waiter = board.read(name) catch e {
      if board.may_skip(e) { continue } else { fail e }
    }

    waiters[name] = waiter else continue
  }

  waiters.size > known
}

fn Board.may_skip(self, failure: io.Error) -> Bool { not @is_own and is_out_of_reach(failure) }

// Returns none if the notice's writer was killed, and then removes it from the request's own board.
fn Board.read(self, name: Name) -> Waiter? {
  notice = @folder.open(name) catch io.Error { reason: :missing, .. } { return none }
  notice.lock(0s, shared: true) catch io.Error { reason: :busy, .. } {
    return json.try_decode<Waiter>(try notice.read_all().utf8())
  }

  // In a sticky folder, it's for its own user to remove.
  if @is_own and notice.size() > 0 {
    remove(@folder, name) catch io.Error { reason: :denied, .. } {}
  }

  none
}

// Keeps out any request whose own board is among these. It's exclusive only on this request's own,
// and everyone locks them in one order. Returns none if the time runs out.
pub fn lock_boards(boards: [Board], timeout: Duration) -> List<io.Lock>? {
  started = Clock.monotonic()
  var locks = List<io.Lock>()
  positions = List.filled_by(boards.size, at => at)
  for at in positions.sorted_by(at => (boards[at].id.device, boards[at].id.inode)) {
    board = boards[at]
    lock = board.folder.lock(time_left(timeout, started), shared: not board.is_own) catch e {
      if e.reason is :busy { return none }
      if board.may_skip(e) { continue } else { fail e }
    }

    locks.push(lock)
  }

  locks
}
