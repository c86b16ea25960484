// Keeps later shared requests from getting in ahead of an exclusive one that's waiting.
//
// The exclusive request has a place in line, which is an empty file beside the lock's. It keeps
// that locked to show that it's alive, and renews its time to show that it isn't stopped. Places
// aren't on the board of notices, so that a request can find those for its lock without reading
// any.
import codec
import file_details
import io
import system
import tasks
import ./lock_folder
import ./rules { Hold }
import ./sharing

const renewal = 1s

// A stopped request may hold others back for 10 s, which includes the time that they take to
// notice.
const lapse = 8s

pub type Name = Text where it.starts_with(".queued-")

fn name_prefix(hold: Hold) -> Text { ".queued-{lock_folder.digest(hold)}-" }

pub fn remove(folder: io.Folder, name: Name) { folder.remove(name, durable: false) }

// It counts for as long as its file is open.
pub type Place { folder: io.Folder, pub readonly name: Name, file: io.File }

// Returns none for a shared request, and for a user who can write the lock's file but not its
// folder.
pub fn take_place(folder: Path, wanted: Hold) -> Place? {
  if wanted.mode is :shared { return none }

  // This clears away any that were killed, even if no shared request ever comes.
  var earlier = Ahead.listed(folder, wanted)
  _ = earlier.look()

  name = Name.of(name_prefix(wanted) + codec.hex(Random.bytes(16))) else panic("it has the prefix")
  locks = io.Folder.open_to_edit(folder)
  made = sharing.make_file(locks, name, draft => {
    draft.lock(0s)
    renew(draft)
  }) catch io.Error { reason: :denied, .. } {
    return none
  }

  file = take made else fail locks.error(name, :exists)
  Place { folder: locks, name, file }
}

// Runs until it's canceled.
pub fn Place.keep(self) {
  while tasks.sleep(renewal) is :woke { renew(@file) }
}

// If this fails, the place lapses, and the request goes on waiting without it.
fn renew(file: io.File) {
  file_details.set_metadata(file, modified: system.FileTime.of(Clock.now())) catch _ {}
}

pub fn Place.leave(take self) {
  remove(@folder, @name)
  (take @file).close()
}

// The exclusive requests that were in line when this one came. It gives way to no later ones, so
// they can't keep it out for good either.
pub type Ahead { folder: io.Folder, pub readonly names: List<Name> }

pub type Standing = waiting | stopped | gone

pub fn ahead_of(folder: Path, wanted: Hold) -> Ahead {
  if wanted.mode is :shared { return Ahead.listed(folder, wanted) }
  Ahead { folder: io.Folder.open_to_edit(folder), names: [] }
}

fn Ahead.listed(folder: Path, hold: Hold) -> Ahead {
  locks = io.Folder.open_to_edit(folder)
  prefix = name_prefix(hold)
  names = locks.list_names().filter(name => name.starts_with(prefix))
  Ahead { folder: locks, names: names.filter_map(name => Name.of(name)) }
}

// It's :waiting if any of them is, and :gone once they all are.
pub fn Ahead.look(edit self) -> Standing {
  var at: Size = 0
  while at < @names.size {
    match standing(@folder, @names[at]) {
      :waiting => return :waiting
      :stopped => at += 1
      :gone => _ = @names.swap_remove(at)
    }
  }

  if @names.is_empty() { :gone } else { :stopped }
}

fn standing(folder: io.Folder, name: Name) -> Standing {
  place = folder.open(name) catch io.Error { reason: :missing, .. } { return :gone }
  place.lock(0s, shared: true) catch io.Error { reason: :busy, .. } {
    return if has_lapsed(place.stat().modified.moment(), Clock.now()) { :stopped } else { :waiting }
  }

  // Its request was killed. In a sticky folder, it's for its own user to remove.
  remove(folder, name) catch io.Error { reason: :denied, .. } {}
  :gone
}

// Whether a place is there and hasn't lapsed. It tries no lock, so it can't tell if it was killed.
pub fn is_renewed(folder: Path, name: Str) -> Bool {
  place = io.Folder.open_to_read(folder).stat(name) catch _ { return false }
  place is some(found) and not has_lapsed(found.modified.moment(), Clock.now())
}

// The clock may have been set back since.
fn has_lapsed(renewed: Moment, now: Moment) -> Bool { (now - renewed).abs() >= lapse }
