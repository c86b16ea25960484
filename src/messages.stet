// The words in which a request is turned down.
import ./ranking { Ranking }
import ./rules { Refusal }

pub fn refusal(reason: Refusal, lock: Str, ranking: Ranking) -> Text {
  match reason {
    :undeclared => "{lock} isn't in the ranking"
    :out_of_rank(held) =>
      "out of rank: {ranked(lock, ranking)} can't be taken while {ranked(held, ranking)} is held"
    :exclusive_beneath_shared => "{lock} can't be taken exclusively beneath a shared hold on it"
    :unsupported(hold) =>
      "a reentry of {hold.lock} was inherited without the hold that it reentered"
  }
}

pub const damaged_variable = "NESTLOCK_CHAIN isn't a chain of scripts"

pub fn unproven(lock: Str) -> Text {
  "no inherited descriptor proves the hold on {lock}. Either a program in between closed it, or "
    + "NESTLOCK_CHAIN was copied here and should be unset"
}

pub fn report(headline: Str, chain_lines: [Text]) -> Text {
  "nestlock: {headline}\nchain of scripts, outermost first:\n  {chain_lines.join("\n  ")}"
}

fn ranked(lock: Str, ranking: Ranking) -> Text {
  if ranking.rank(lock) is some(rank) { "{lock} (rank {rank})" } else { "{lock} (not ranked)" }
}
