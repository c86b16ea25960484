fn abc() -> Ranking { Ranking.parse("a\nb\nc\n") }
fn exclusive(lock: Str, level: Size) -> Hold { Hold { lock, level, mode: :exclusive } }
fn sharing(lock: Str, level: Size) -> Hold { Hold { lock, level, mode: :shared } }

test "a first request takes level 0, and each reentry takes the next" {
  expect decide(abc(), [], "b", :exclusive) == exclusive("b", 0)
  expect decide(abc(), [exclusive("b", 0)], "b", :exclusive) == exclusive("b", 1)
  expect decide(abc(), [exclusive("b", 1), exclusive("b", 0)], "b", :shared) == sharing("b", 2)
  expect decide(abc(), [sharing("b", 0)], "b", :shared) == sharing("b", 1)
}

test "a new lock has to be ranked after all that are held" {
  mode = each(Mode.all)
  expect decide(abc(), [sharing("a", 0)], "c", mode) == Hold { lock: "c", level: 0, mode }
  expect decide(abc(), [sharing("a", 0), sharing("c", 0)], "b", mode) fails :out_of_rank("c")
}

test "a held lock can be reentered beneath a later one" {
  expect decide(abc(), [exclusive("a", 0), exclusive("c", 0)], "a", :exclusive) == exclusive("a", 1)
}

test "an exclusive request is refused beneath a shared hold at any level" {
  held: List<Hold> = each([sharing("a", 0)], [exclusive("a", 0), sharing("a", 1)])
  expect decide(abc(), held, "a", :exclusive) fails :exclusive_beneath_shared
}

test "a lock that isn't ranked can't be taken, and no new lock can follow it" {
  expect decide(abc(), [], "d", :shared) fails :undeclared
  expect decide(abc(), [exclusive("removed", 0)], "c", :shared) fails :out_of_rank("removed")
}

test "holds conflict on one file, unless both are shared" {
  expect exclusive("a", 0).conflicts_with(sharing("a", 0))
  expect sharing("a", 0).conflicts_with(exclusive("a", 0))
  expect not sharing("a", 0).conflicts_with(sharing("a", 0))
  expect not exclusive("a", 0).conflicts_with(exclusive("a", 1))
  expect not exclusive("a", 0).conflicts_with(exclusive("b", 0))
}

test "a reentry counts for nothing without the hold beneath it" {
  held: List<Hold> = each([exclusive("a", 1)], [sharing("a", 0), exclusive("a", 1)])
  expect decide(abc(), held, "b", :shared) fails :unsupported(Hold { lock: "a", level: 1, .. })
}

test "a list may mix reentries with new locks, and is refused if any of them is" {
  held: List<Hold> = [exclusive("a", 0), sharing("b", 0)]
  expect decide_all(abc(), held, ["a", "b", "c"], :shared)
    == [sharing("a", 1), sharing("b", 1), sharing("c", 0)]
  expect decide_all(abc(), held, ["a", "b", "c"], :exclusive) fails Refused {
    lock: "b",
    reason: :exclusive_beneath_shared,
  }

  expect decide_all(abc(), held[1..], ["a", "b"], :shared) fails Refused {
    lock: "a",
    reason: :out_of_rank("b"),
  }
}
