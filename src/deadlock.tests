import ./ranking { Ranking }
import ./rules { Mode }

fn exclusive(lock: Str, level: Size) -> Hold { Hold { lock, level, mode: :exclusive } }

fn placed(folder: Int, hold: Hold) -> PlacedHold {
  PlacedHold { folder: FileId { device: 1, inode: folder }, hold }
}

fn waiter_across(held: [PlacedHold], wanted: PlacedHold) -> Waiter {
  Waiter { held, other_folders: [], wanted, chain_lines: [] }
}

fn waiter(held: [Hold], wanted: Hold) -> Waiter {
  waiter_across(held.map(hold => placed(1, hold)), placed(1, wanted))
}

test "three siblings can close a circle, which any two of them leave open" {
  parent = exclusive("a", 0)
  first = waiter([parent, exclusive("a", 1)], exclusive("b", 0))
  second = waiter([parent, exclusive("b", 0)], exclusive("c", 0))
  third = waiter([parent, exclusive("c", 0)], exclusive("a", 1))
  expect circle(third, [second, first]) == [first, second]
  expect circle(third, [each(first, second)]) is none

  // It's for a circle's own members to break it.
  expect circle(waiter([parent], exclusive("b", 0)), [first, second, third]) is none
}

test "a circle can cross folders, but locks of one name in two folders don't conflict" {
  a = exclusive("a", 0)
  forward = waiter_across([placed(1, a)], placed(2, a))
  expect circle(waiter_across([placed(2, a)], placed(1, a)), [forward]) == [forward]
  expect circle(waiter_across([placed(3, a)], placed(1, a)), [forward]) is none
}

test "a request for what its own caller holds is a circle by itself" {
  expect circle(waiter([exclusive("a", 0)], exclusive("a", 0)), []) is some([])
}

test "giving way can close a circle that waiting alone leaves open" {
  shared_a = Hold { lock: "a", level: 0, mode: :shared }
  shared_b = Hold { ..shared_a, lock: "b" }
  own = waiter([shared_b], shared_a)

  // The other either waits for its hold, or gives way as well.
  other = waiter([shared_a], each(exclusive("b", 0), shared_b))
  expect circle(own, [other]) is none
  expect is_in_circle_if_giving_way(own, [other])
  expect not is_in_circle_if_giving_way(own, [waiter([shared_a], exclusive("c", 0))])
  expect not is_in_circle_if_giving_way(own, [own])
}

const abc = Ranking.parse("a\nb\nc") catch _ { panic("the ranking is valid") }

type Lock = a | b | c
type Choice = Int where 0 <= it < 8

// One of the running scripts starts a child that asks for a lock.
data Step { script: Choice, lock: Lock, mode: Mode }
type Steps = List<Step> where it.size <= 30

// Every hold in this model is a separate lock in the kernel, known by its index. A script is the
// list of those that it inherited.
data Machine {
  holds: List<Hold> = [],
  scripts: List<List<Size>> = [[]],
  waiting: List<(List<Size>, Hold)> = [],
}

// Lets all finish that can, and returns whether anyone is left waiting.
fn Machine.is_stuck(self) -> Bool {
  var waiting = copy @waiting
  while waiting.find_where(((_, wanted)) => {
    not waiting.any(((inherited, _)) => inherited.any(id => @holds[id].conflicts_with(wanted)))
  }) is some(at) {
    _ = waiting.remove(at)
  }

  not waiting.is_empty()
}

fn Machine.waiters(self) -> List<Waiter> {
  @waiting.map(((inherited, wanted)) => waiter(inherited.map(id => @holds[id]), wanted))
}

// Returns whether the request was refused for closing a circle.
fn Machine.apply(edit self, step: Step) -> Bool {
  inherited = copy @scripts[step.script % @scripts.size]
  held = inherited.map(id => @holds[id])
  wanted = rules.decide(abc, held, step.lock.name, step.mode) catch _ { return false }

  if not @holds.any(hold => hold.conflicts_with(wanted)) {
    @scripts.push(inherited + [@holds.size])
    @holds.push(wanted)
    return false
  }

  is_refused = circle(waiter(held, wanted), @waiters()) is not none
  @waiting.push((inherited, wanted))
  expect is_refused == @is_stuck()
  if is_refused { _ = @waiting.pop() }
  is_refused
}

test "a request is refused exactly when its wait would never end" (steps: Steps) {
  // Two siblings start out crossed, since random steps seldom get that far.
  var machine = Machine {}
  for (script, lock) in [(0, Lock.a), (1, Lock.a), (1, Lock.b)] {
    _ = machine.apply(Step { script, lock, mode: :exclusive })
  }

  for step in steps { _ = machine.apply(step) }

  _ = machine.apply(Step { script: 2, lock: :b, mode: :exclusive })
  is_refused = machine.apply(Step { script: 3, lock: :a, mode: :exclusive })
  expect is_refused or not steps.is_empty()
}
