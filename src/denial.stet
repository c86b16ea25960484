// The ways in which a request is turned down.
import ./deadlock { Waiter }
import ./exit_codes
import ./file_id { FileId }
import ./ranking { Ranking }
import ./rules { Refused }

// `chain_lines` end with the script that asked for the lock that couldn't be had.
pub data Denial { reason: Reason, chain_lines: List<Text> }

// A `circle` has the other requests in a deadlock, and `folder` is where this one was to wait.
pub type Reason =
  | damaged_variable
  | unproven_hold(lock: Text)
  | against_rules(Refused, Ranking)
  | presumed_hold(lock: Text)
  | would_deadlock(lock: Text, folder: FileId, circle: List<Waiter>)
  | timed_out(lock: Text, in_its_way: List<Text>)

pub fn Denial.exit_code(self) -> u8 {
  if @reason is :timed_out(_, _) { exit_codes.timed_out } else { exit_codes.refused }
}
