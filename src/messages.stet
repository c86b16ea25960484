// The words in which a request is turned down.
import ./deadlock { Waiter }
import ./procfs { FileId }
import ./ranking { Ranking }
import ./rules { Refusal }

pub fn refusal(reason: Refusal, lock: Str, ranking: Ranking) -> Text {
  match reason {
    :undeclared => "{lock} isn't in the ranking"
    :out_of_rank(held) =>
      "out of rank: {ranked(lock, ranking)} can't be taken while {ranked(held, ranking)} is held"
    :exclusive_beneath_shared => "{lock} can't be taken exclusively beneath a shared hold on it"
    :unsupported(hold) =>
      "a reentry of {hold.lock} was inherited without the hold that it reentered"
  }
}

pub const damaged_variable = "NESTLOCK_CHAIN isn't a chain of scripts"

pub fn unproven(lock: Str) -> Text {
  "no inherited descriptor proves the hold on {lock}. Either a program in between closed it, or "
    + "NESTLOCK_CHAIN was copied here and should be unset"
}

pub fn presumed(lock: Str) -> Text {
  "no inherited descriptor proves the hold on {lock}. Whatever took it has exited, and a caller that "
    + "this user can't read may have it. If none does, ask from a new session, as by setsid"
}

pub fn would_deadlock(lock: Str, folder: FileId, circle: [Waiter]) -> Text {
  advice = if circle.is_empty() {
    "{lock} is held by one of this script's own callers, which didn't pass it down"
  } else if circle.any(other => other.wanted.folder != folder) {
    "Take the folders of locks in the same order in every script"
  } else {
    "Take the locks in the order of their ranks, even to reenter them"
  }

  "waiting for {lock} would deadlock. {advice}"
}

// `circle` has the other requests in a deadlock.
pub fn report(
  headline: Str,
  chain_lines: [Text],
  circle: [Waiter] = [],
  in_its_way: [Text] = [],
) -> Text {
  var text = "nestlock: {headline}\nchain of scripts, outermost first:{indented(chain_lines)}"
  for waiter in circle {
    text.add("\nwhich waits for this chain:{indented(waiter.chain_lines)}")
  }

  if not circle.is_empty() { text.add("\nwhich waits for the first chain") }
  ([text] + in_its_way).join("\n")
}

pub fn still_waiting(lock: Str, in_its_way: [Text]) -> Text {
  (["nestlock: still waiting for {lock}"] + in_its_way).join("\n")
}

fn indented(lines: [Text]) -> Text { lines.map(line => "\n  {line}").join("") }

fn ranked(lock: Str, ranking: Ranking) -> Text {
  if ranking.rank(lock) is some(rank) { "{lock} (rank {rank})" } else { "{lock} (not ranked)" }
}
