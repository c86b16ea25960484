// The declared locks, in the order in which scripts may take them.

const name_characters =
  ascii_set_where(c => c is 'a'..='z' | 'A'..='Z' | '0'..='9' | '-' | '_' | '.')

pub type Ranking { pub readonly locks: List<Text> }
  claim @locks.all_distinct(lock => lock)

pub table Mistake | message: Str {
  bad_name        | "expected one lock's name, in letters, digits, '-', '_' and '.', not starting with '-' or '.'"
  repeated        | "this lock is already ranked"
}

pub data BadLine { number: Int, mistake: Mistake }

// A name becomes part of a file's name, and mustn't look like an option.
fn is_lock_name(name: Str) -> Bool {
  name.bytes.all(c => name_characters.has(c))
    and not name.starts_with("-")
    and not name.starts_with(".")
}

// Reads one name from each line. Blank lines, and everything after a `#`, are skipped.
pub fn Ranking.parse(text: Str) -> Ranking {
  var locks = List<Text>()
  for index, line in text.lines() {
    name = line.cut('#').0.trim()
    if name.is_empty() { continue }
    if not is_lock_name(name) { fail BadLine { number: index + 1, mistake: :bad_name } }
    if locks.has(name) { fail BadLine { number: index + 1, mistake: :repeated } }
    locks.push(name)
  }

  Ranking { locks }
}

// Returns the lock's position, counted from 1, or none if it isn't declared.
pub fn Ranking.rank(self, lock: Str) -> Int? {
  claim (result is none) == not @locks.has(lock)
  claim if result is some(rank) { 1 <= rank <= @locks.size and @locks[rank - 1] == lock }

  (try @locks.find(lock)) + 1
}

// Returns the named locks in order of rank. Any that aren't declared come first, by name, so that
// how they were written doesn't even choose the refusal.
pub fn Ranking.in_order(self, names: [Text]) -> List<Text> {
  claim every name in names { result.has(name) }
  claim every lock in result { names.has(lock) }
  claim every i in 0..result.size {
    every j in i + 1..result.size {
      if @locks.find(result[i]) is some(earlier) {
        @locks.find(result[j]) is some(later) and earlier < later
      }
    }
  }

  // `written_order_is_ignored` needs the exact result.
  claim result
    == names.filter(name => not @locks.has(name)).sorted() + @locks.filter(lock => names.has(lock))

  names.filter(name => not @locks.has(name)).sorted() + @locks.filter(lock => names.has(lock))
}

pub proof fn written_order_is_ignored(ranking: Ranking, names: [Text], shuffled: [Text]) {
  require is_permutation(names, shuffled)
  claim ranking.in_order(names) == ranking.in_order(shuffled)

  spec unranked = names.filter(name => not ranking.locks.has(name))
  spec others = shuffled.filter(name => not ranking.locks.has(name))
  prove unranked.sorted() == others.sorted()
  filter_same(ranking.locks, lock => names.has(lock), lock => shuffled.has(lock))
}
