test "a process's name can't pass for its parent's ID" {
  name = each("sh", "a) R 1 (b", "two\nlines")
  expect parse_status("41 ({name}) S 40 41 7 34816 41 4194304 0\n")
    == Status { pid: 41, name, parent: 40, session: 7 }
}

test "a process lives until it's a zombie" {
  rest = "40 41 7 0 -1 4194368 0 0 0 0 0 0 0 0 20 0 1 0 1234 5 6\n"
  expect parse_living("41 (a) Z (b) {each("S", "T")} {rest}")
    == Living { pid: 41, parent: 40, started: 12_340_000_000, is_fork: true }
  expect parse_living("41 (sh) Z {rest}") is none
}
