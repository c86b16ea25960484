// Makes files and folders for all who can write the folder above them, whatever the umask.
//
// Each starts as a private draft, and only gets its name once it's ready. So nobody finds one that
// they can't use yet, even if its maker is killed.
import codec
import file_details
import io
import unix

const owner_write = 0o200
const sticky = 0o1000

// Returns none if the name is taken.
pub fn make_file(folder: io.Folder, name: Str, prepare: fn(io.File) fails io.Error) -> io.File? {
  draft = draft_name()
  file = folder.create_new(draft, none, 0o600)
  is_made = publish(folder, draft, name, () => {
    prepare(file)
    share(folder, file, 0o444)
  })

  if is_made { file } else { none }
}

// It needs no draft, since nobody else is to write it, and its readers can do without it.
pub fn make_read_only(folder: io.Folder, name: Str) -> io.File {
  file = folder.create_new(name, none, 0o400)
  where_supported(() => file_details.set_metadata(file, mode: 0o444))
  file
}

// Does nothing if the name is taken.
pub fn make_folder(folder: io.Folder, name: Str) {
  if folder.exists(name) { return }

  draft = draft_name()
  folder.make_folders(draft, 0o700, durable: false)
  _ = publish(folder, draft, name, () => {
    // The umask may have kept even its maker from opening it.
    where_supported(() => file_details.set_metadata(folder, draft, mode: 0o700))
    share(folder, folder.subfolder(draft), 0o555 | (file_details.metadata_of(folder).mode & sticky))
  })
}

fn draft_name() -> Text { ".draft-{codec.hex(Random.bytes(16))}" }

// Returns false if the name is taken.
pub fn publish(folder: io.Folder, draft: Str, name: Str, prepare: fn() fails io.Error) -> Bool {
  {
    prepare()
    folder.rename_new(draft, name, durable: false)
    true
  } catch e {
    folder.remove(draft, durable: false)
    if e.reason is :exists { false } else { fail e }
  }
}

// Gives `made` the bits in `base`, and lets the folder's writers write it, as far as this user can
// do that without letting anyone else.
fn share(folder: io.Folder, made: any file_details.Opened, base: Int) {
  above = file_details.metadata_of(folder)
  where_supported(() => {
    has_group = file_details.copy_permissions(folder, made, 0o755 | write_bits(above.mode))
    has_owner = file_details.metadata_of(made).user == above.user
    file_details.set_metadata(made, mode: base | shared_write_bits(above, has_owner, has_group))
  })
}

// `has_owner` and `has_group` say whether what's made has the folder's own.
fn shared_write_bits(folder: unix.Metadata, has_owner: Bool, has_group: Bool) -> Int {
  bits = write_bits(folder.mode)
  if has_owner {
    return if has_group { bits } else { bits & owner_write }
  }

  // It's still its maker's, and the folder's owner gets what the group or everyone does.
  may_owner_write = folder.user == 0 or (bits & owner_write) != 0
  if has_group and may_owner_write { bits | owner_write } else { owner_write }
}

// A folder can only be written by those who can also search it.
fn write_bits(folder_mode: Int) -> Int { folder_mode & ((folder_mode & 0o111) << 1) }

// Some disks, such as FAT, give all their files the same permissions, and refuse any others.
fn where_supported(change: fn() fails io.Error) {
  change() catch io.Error { reason: :denied | :unsupported, .. } {}
}
