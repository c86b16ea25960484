// The lines that say who has a lock, and who is waiting for it.
import ./rules { Hold }
import ./script { Script }

// A `none` or an empty list stands for what couldn't be found out.
pub type State =
  | running(command: Script?)
  | left_to(heirs: List<Script>)
  | waiting_for(later_lock: Text)
  | waits(program: Text)
  | gives_way(program: Text)

pub fn State.is_hold(self) -> Bool { self is :running(_) | :left_to(_) | :waiting_for(_) }

pub fn State.names_anyone(self) -> Bool { self is not :running(none) | :left_to([]) }

// One hold or waiting request. `began` only serves to order them.
pub data Entry { hold: Hold, script: Script?, state: State, age: Duration?, began: Int, kin: Kin }

// The processes that tie a reentry to its outer hold: the one that asked, those that were seen to
// have the hold, and some that are known to be above it.
pub data Kin { wrapper: Int, holders: Set<Int>, above: List<Int> }

pub data Row { depth: Size, entry: Entry }

// Returns a lock's heading, and a line for each of its entries.
pub fn lines(lock: Str, entries: [Entry]) -> List<Text> {
  claim result.size == entries.size + 1

  standing = if entries.any(entry => entry.state.is_hold()) { "held" } else { "free" }
  ["{lock}: {standing}"] + arrange(entries).map(row => "  ".repeat(row.depth + 1) + line(row.entry))
}

const most_in_its_way = 10

// Returns the part of a report that lists these, under its heading.
pub fn in_its_way(entries: [Entry]) -> List<Text> {
  // It has a heading, up to ten lines, and one for the rest.
  claim result.size == if entries.is_empty() { 0 } else { 1 + min(entries.size, 11) }

  if entries.is_empty() { return [] }

  var shown: List<Text> = ["in its way:"]
  for row in arrange(entries).first_items(most_in_its_way) { shown.push("  " + line(row.entry)) }
  if entries.size > most_in_its_way { shown.push("  and {entries.size - most_in_its_way} more") }
  shown
}

// Puts each reentry beneath its outer hold. Among siblings, holds come first, and then the oldest.
pub fn arrange(entries: [Entry]) -> List<Row> {
  // Whatever a record says of its kin, no entry is lost, repeated or made up.
  claim result.size == entries.size
  claim every entry in entries {
    any row in result { row.entry == entry }
  }

  claim every row in result { entries.has(row.entry) }

  outers = entries.map(entry => outer_of(entry, entries))
  paths = List.filled_by(entries.size, at => path_to(at, entries, outers))
  positions = List.filled_by(entries.size, at => at).sorted_by(at => paths[at][..])
  positions.map(at => Row { depth: paths[at].size - 1, entry: entries[at] })
}

// Returns how an entry and those above it rank among their siblings, outermost first.
fn path_to(start: Size, entries: [Entry], outers: [Size?]) -> List<(Bool, Int, Int, Size)> {
  var path = List<(Bool, Int, Int, Size)>(), at = start
  loop {
    entry = entries[at]
    path.push((not entry.state.is_hold(), entry.began, entry.kin.wrapper, at))
    at = outers[at] else return path.reversed()
  }
}

// Returns the position of the hold that this one reenters, which is always one level out.
fn outer_of(inner: Entry, entries: [Entry]) -> Size? {
  holders = inner.kin.holders
  entries.find_where(outer => may_reenter(inner, outer) and outer.kin.holders.has_any(holders))
    else entries.find_where(outer => {
      may_reenter(inner, outer) and inner.kin.above.has(outer.kin.wrapper)
    })
    else only_possible_outer(inner, entries)
}

// Where the processes are hidden, one candidate will do.
fn only_possible_outer(inner: Entry, entries: [Entry]) -> Size? {
  if entries.count(outer => may_reenter(inner, outer)) > 1 { return none }
  entries.find_where(outer => {
    may_reenter(inner, outer) and (inner.kin.holders.is_empty() or outer.kin.holders.is_empty())
  })
}

fn may_reenter(inner: Entry, outer: Entry) -> Bool {
  outer.state.is_hold()
    and outer.hold.level == inner.hold.level - 1
    and outer.hold.lock == inner.hold.lock
}

const unknown = "unknown"

pub fn line(entry: Entry) -> Text {
  // No name can start a line of its own, or send the terminal a command.
  claim every byte in result.bytes { byte >= ' ' and byte != 0x7f }

  (verb, rest) = match entry.state {
    :running(command) => ("holds it", "running {label(command)}")
    :left_to([]) => ("holds it", "left to {unknown}")
    :left_to(heirs) => (
      "holds it",
      "left to {heirs.sorted_by(heir => heir.pid).map(heir => label(heir)).join(", ")}",
    )
    :waiting_for(lock) => ("holds it", "waiting for {lock}")
    :waits(program) => ("waits", "to run {program}")
    :gives_way(program) => ("gives way", "to run {program}")
  }

  time: Text = if entry.age is some(age) { "{age.seconds()}s" } else { unknown }
  printable("{label(entry.script)} {verb} ({entry.hold.mode.name}) for {time}, {rest}")
}

fn label(process: Script?) -> Text {
  if process is some(known) { known.label() } else { unknown }
}

fn printable(text: Str) -> Text {
  var shown = ""
  for c in text.chars {
    shown.push_char(if c.is_unsafe_to_print() { '?' } else { c })
  }

  shown
}
