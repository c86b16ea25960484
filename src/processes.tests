fn stat_line(name: Str, state: Str, flags: Int = 0x40_0000, start_tick: Int = 1234) -> Text {
  "41 ({name}) {state} 40 41 7 0 -1 {flags} 0 0 0 0 0 0 0 0 20 0 1 0 {start_tick} 5 6\n"
}

fn parsed(line: Str) -> Stat { parse_stat(line) else panic("it's a whole line") }

test "a process's name can't pass for its parent's ID" {
  name = each("sh", "a) R 1 (b", "a) Z (b", "two\nlines")
  expect parse_stat(stat_line(name, each("S", "T"), flags: 0x40_0040)) == Stat {
    pid: 41,
    name,
    parent: 40,
    session: 7,
    started: 12_340_000_000,
    is_fork: true,
    is_exiting: false,
    is_zombie: false,
  }
}

test "a process lives until it's a zombie" {
  expect parsed(stat_line("a) Z (b", each("S", "T"))).is_living()
  expect not parsed(stat_line("sh", each("Z", "X"))).is_living()
}

test "a process says when it has begun to exit" {
  process = parsed(stat_line("sh", "R", flags: 0x40_0004))
  expect process.is_exiting and not process.is_fork
}

test "a process whose start is out of range still has a parent" {
  process = parsed(stat_line("sh", "S", start_tick: 1_844_674_407_000))
  expect process.parent == 40 and not process.is_living()
}
