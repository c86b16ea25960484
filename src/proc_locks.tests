const fdinfo_header = "pos:\t0\nflags:\t0100002\nmnt_id:\t32\nino:\t77\n"

test "an flock is read from a descriptor's fdinfo" {
  expect flock_in_fdinfo(fdinfo_header + "lock:\t1: FLOCK  ADVISORY  WRITE 2370 fe:00:77 0 EOF\n")
    == Flock { file: FileId { device: 0xfe00, inode: 77 }, mode: :exclusive, owner: 2370 }
  expect flock_in_fdinfo(fdinfo_header + "lock:\t1: FLOCK  ADVISORY  READ 0 103:1a2:77 0 EOF\n")
    == Flock { file: FileId { device: 0x11_03a2, inode: 77 }, mode: :shared, owner: 0 }
}

test "a mark is a shared lock on one byte" {
  flock = "lock:\t1: FLOCK  ADVISORY  WRITE 2370 fe:00:77 0 EOF\n"
  range = "lock:\t2: OFDLCK ADVISORY  READ -1 fe:00:77 42"
  expect (flock_in_fdinfo("{range} 42\n{flock}") else panic("it has an flock")).mark == 42
  expect flock_in_fdinfo("{flock}{range} {each("43", "EOF")}\n") == flock_in_fdinfo(flock)
}

test "an open file with no flock holds nothing" {
  rest = each(
    "",
    "lock:\t1: POSIX  ADVISORY  WRITE 2370 fe:00:77 0 EOF\n",
    "lock:\t1: OFDLCK ADVISORY  WRITE -1 fe:00:77 0 EOF\n",
    "lock:\t1: LEASE  ACTIVE    READ 2370 fe:00:77 0 EOF\n",
  )

  expect flock_in_fdinfo(fdinfo_header + rest) is none
}

test "a request that's still waiting isn't a lock" {
  expect parse_flock("1: -> FLOCK  ADVISORY  WRITE 2371 fe:00:77 0 EOF") is none
}

test "holds on one file are told apart by their marks if both show one, and else by their owners" {
  listed = Flock { file: FileId { device: 1, inode: 77 }, mode: :shared, owner: 2370 }
  marked = Flock { ..listed, mark: 42 }
  expect marked.is_same_hold(listed) and listed.is_same_hold(marked)
  expect not marked.is_same_hold(Flock { ..listed, owner: 0 })
  expect marked.is_same_hold(Flock { ..marked, owner: 0 })
  expect not marked.is_same_hold(Flock { ..marked, mark: 43 })
  expect not marked.is_same_hold(Flock {
    ..each(listed, marked),
    file: FileId { device: 1, inode: 78 },
  })
}
