test "each mark is at the byte where other running calls look for it" {
  expect wrapper == 0
  expect disowned_by(4100) == 4100
  expect locked_file(FileId { device: 1, inode: each(77, 77 + 0x80_0000_0000) }) == 78 * 0x40_0000
  expect signed_by(4100) == 0x4000_0000_0000_0000 + 4100
}

test "a record's mark ends in its wrapper's ID" {
  pid = each(1, 4100, 0x3f_ffff)
  mark = new_record(pid)
  expect mark % 0x40_0000 == pid
  expect wrapper_of(mark) == pid
}
