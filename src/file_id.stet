// Tells files and folders apart, whatever paths lead to them.
import json { Json }
import unix

pub data FileId { device: Int, inode: Int }
pub FileId is Json

pub fn FileId.of(metadata: unix.Metadata) -> FileId {
  FileId { device: metadata.device, inode: metadata.inode }
}
