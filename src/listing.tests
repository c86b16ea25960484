import ./rules { Mode }

fn process(name: Str, pid: Int) -> Script { Script { name, pid } }

// Its wrapper's ID is `began` too, so that others can name it in `above`.
fn entry(level: Size, mode: Mode, began: Int, state: State, above: List<Int> = []) -> Entry {
  Entry {
    hold: Hold { lock: "a", level, mode },
    script: process("s", began),
    state,
    age: 1s,
    began,
    kin: Kin { wrapper: began, holders: Set(), above },
  }
}

fn held_by(take plain: Entry, holders: [Int]) -> Entry {
  Entry { ..plain, kin: Kin { ..plain.kin, holders: Set.of(holders) } }
}

fn shape(entries: [Entry]) -> List<(Size, Int)> {
  arrange(entries).map(row => (row.depth, row.entry.began))
}

const running: State = :running(none)

test "a lock is listed as README.md shows it, whatever order its entries are found in" {
  stage = process("stage.sh", 4102)
  var entries: List<Entry> = [
    Entry {
      ..entry(0, :exclusive, 1, :running(stage)),
      script: process("release.sh", 4100),
      age: 73s,
    },
    Entry {
      ..entry(0, :exclusive, 2, :waits("wipe.sh")),
      script: process("nightly.sh", 5200),
      age: 40s,
    },
    Entry {
      ..entry(1, :shared, 3, :running(process("pack.sh", 4110))),
      script: stage,
      age: 12999ms,
    },
    Entry { ..entry(1, :exclusive, 4, :waits("strip")), script: stage, age: 9s },
    Entry { ..entry(1, :shared, 5, :gives_way("du")), script: stage, age: 4s },
  ]

  entries.swap(each(0..5), each(0..5))
  expect lines("rootfs", entries) == [
    "rootfs: held",
    "  release.sh (pid 4100) holds it (exclusive) for 73s, running stage.sh (pid 4102)",
    "    stage.sh (pid 4102) holds it (shared) for 12s, running pack.sh (pid 4110)",
    "    stage.sh (pid 4102) waits (exclusive) for 9s, to run strip",
    "    stage.sh (pid 4102) gives way (shared) for 4s, to run du",
    "  nightly.sh (pid 5200) waits (exclusive) for 40s, to run wipe.sh",
  ]
}

test "a lock that's only waited for is free" {
  expect lines("a", []) == ["a: free"]
  expect lines("a", [entry(0, :shared, 7, :waits("du"))])
    == ["a: free", "  s (pid 7) waits (shared) for 1s, to run du"]
}

test "a lock is held while its call waits for a later one" {
  expect lines("a", [entry(0, :exclusive, 7, :waiting_for("image"))])
    == ["a: held", "  s (pid 7) holds it (exclusive) for 1s, waiting for image"]
}

test "heirs come by rising pid, and control characters are replaced" {
  heirs: List<Script> = [process("two\nlines\t\u{1b}[2J\u{7f}\u{9b}", 100), process("é", 99)]
  expect line(entry(0, :exclusive, 7, :left_to(heirs)))
    == "s (pid 7) holds it (exclusive) for 1s, left to é (pid 99), two?lines??[2J?? (pid 100)"
}

test "what couldn't be found out is unknown" {
  expect line(Entry { ..entry(0, :shared, 7, :left_to([])), script: none, age: none })
    == "unknown holds it (shared) for unknown, left to unknown"
}

test "holds come before waiters that are older" {
  waiter = entry(0, :exclusive, 1, :waits("x"))
  expect shape([waiter, entry(0, :shared, 3, running), entry(0, :shared, 2, :left_to([]))])
    == [(0, 2), (0, 3), (0, 1)]
}

test "a reentry goes beneath the hold that a process has with it, or else the one above it" {
  first = held_by(entry(0, :shared, 1, running), [10, 11])
  second = entry(0, :shared, 2, running)
  seen = held_by(entry(1, :shared, 4, running, [2]), [11])
  hidden = entry(1, :shared, 3, running, [2])
  expect shape([hidden, seen, second, first]) == [(0, 1), (1, 4), (0, 2), (1, 3)]
}

test "a reentry isn't put beneath a stranger" {
  stranger = held_by(entry(0, :shared, 2, running), [10])
  orphan = entry(1, :shared, 1, running)
  expect shape([stranger, held_by(orphan, [11])]) == [(0, 1), (0, 2)]
  expect shape([stranger, orphan, entry(0, :shared, 3, running)]) == [(0, 1), (0, 2), (0, 3)]
}

test "the first ten in a request's way are shown, and the rest are counted" {
  count = each(1, 10, 11, 25)
  waiters = List.filled_by(count, at => entry(3, :exclusive, count - at, :waits("x")))
  first =
    List.filled_by(min(count, 10), at => "  s (pid {at + 1}) waits (exclusive) for 1s, to run x")
  rest: List<Text> = if count > 10 { ["  and {count - 10} more"] } else { [] }
  expect in_its_way(waiters) == ["in its way:"] + first + rest
}

expect in_its_way([]).is_empty()
