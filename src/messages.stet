// The words in which a request is turned down.
import ./deadlock { Waiter }
import ./denial { Denial, Reason }
import ./file_id { FileId }
import ./ranking { Ranking }
import ./rules { Refusal }

pub fn report(denial: Denial) -> Text {
  opening: List<Text> = [
    "nestlock: {headline(denial.reason)}",
    "chain of scripts, outermost first:{indented(denial.chain_lines)}",
  ]

  details: List<Text> = match denial.reason {
    :would_deadlock(_, _, circle) => other_chains(circle)
    :timed_out(_, in_its_way) => in_its_way
    else => []
  }

  (opening + details).join("\n")
}

fn headline(reason: Reason) -> Text {
  match reason {
    :damaged_variable => "refused: NESTLOCK_CHAIN isn't a chain of scripts"
    :unproven_hold(lock) =>
      "refused: no inherited descriptor proves the hold on {lock}. Either a program in between "
        + "closed it, or NESTLOCK_CHAIN was copied here and should be unset"
    :against_rules(refused, ranking) => "refused: {refusal(refused.reason, refused.lock, ranking)}"
    :presumed_hold(lock) =>
      "refused: no inherited descriptor proves the hold on {lock}. Whatever took it has exited, "
        + "and a caller that this user can't read may have it. If none does, ask from a new "
        + "session, as by setsid"
    :would_deadlock(lock, folder, circle) => "refused: {would_deadlock(lock, folder, circle)}"
    :timed_out(lock, _) => "timed out waiting for {lock}"
  }
}

pub fn refusal(reason: Refusal, lock: Str, ranking: Ranking) -> Text {
  match reason {
    :undeclared => "{lock} isn't in the ranking"
    :out_of_rank(held) =>
      "out of rank: {ranked(lock, ranking)} can't be taken while {ranked(held, ranking)} is held"
    :exclusive_beneath_shared => "{lock} can't be taken exclusively beneath a shared hold on it"
    :unsupported(hold) =>
      "a reentry of {hold.lock} was inherited without the hold that it reentered"
  }
}

fn would_deadlock(lock: Str, folder: FileId, circle: [Waiter]) -> Text {
  advice = if circle.is_empty() {
    "{lock} is held by one of this script's own callers, which didn't pass it down"
  } else if circle.any(other => other.wanted.folder != folder) {
    "Take the folders of locks in the same order in every script"
  } else {
    "Take the locks in the order of their ranks, even to reenter them"
  }

  "waiting for {lock} would deadlock. {advice}"
}

fn other_chains(circle: [Waiter]) -> List<Text> {
  if circle.is_empty() { return [] }

  circle.map(waiter => "which waits for this chain:{indented(waiter.chain_lines)}")
    + ["which waits for the first chain"]
}

pub fn still_waiting(lock: Str, in_its_way: [Text]) -> Text {
  (["nestlock: still waiting for {lock}"] + in_its_way).join("\n")
}

fn indented(lines: [Text]) -> Text { lines.map(line => "\n  {line}").join("") }

fn ranked(lock: Str, ranking: Ranking) -> Text {
  if ranking.rank(lock) is some(rank) { "{lock} (rank {rank})" } else { "{lock} (not ranked)" }
}
