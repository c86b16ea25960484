// Takes this wrapper's holds, one at a time, and releases them.
import ./arguments { Request }
import ./denial { Denial, Reason }
import ./descriptors { Descriptors }
import ./inheritance { Inheritance }
import ./records { Posted }
import ./rules { Hold }
import ./waiting { Wait }

// Each hold that has been taken has a link at the end of `inherited`'s chain, and a record.
pub type OwnHolds { pub readonly inherited: Inheritance, pub readonly posted: List<Posted> }

// Calls `work` once it has all the holds, or fails with a Denial. However it ends, it has released
// them by then, so a report that's stuck in a full pipe keeps nobody out.
pub fn while_holding<E>(
  request: Request,
  holds: [Hold],
  take inherited: Inheritance,
  work: fn(OwnHolds) -> u8 fails E,
) -> u8 {
  var own = OwnHolds { inherited, posted: [] }
  code = {
    own.take_all(request, holds)
    work(own)
  } catch e {
    own.release(request.folder)
    fail e
  }

  own.release(request.folder)
  code
}

fn OwnHolds.take_all(edit self, request: Request, holds: [Hold]) {
  var wait = Wait.start(request.folder, request.timeout, request.report_after)
  for at, hold in holds {
    invariant Wait.take_hold.calls.size == at
    invariant every i in 0..at {
      any Wait.take_hold(_, taken) returned :acquired(_) { taken == holds[i] }
    }

    records.note_awaited(@posted, hold.lock)
    asker = @inherited.asker(hold, request.command_line)
    lines = @inherited.lines(hold.lock, hold.mode)
    match wait.take_hold(hold, asker, lines) {
      :acquired(descriptor) =>
        @posted.push(records.post_hold(request.folder, hold, descriptor, asker))
      :would_deadlock(circle) =>
        fail @denial(:would_deadlock(hold.lock, @inherited.chain.folder, circle), hold)
      :timed_out => fail @denial(:timed_out(hold.lock, wait.reporter.in_its_way), hold)
    }

    @inherited.add_taken(hold, request.command_line)
  }

  // The command may look at the listing before it has been noted there.
  if holds.size > 1 { records.note_awaited(@posted, none) }
}

fn OwnHolds.denial(self, take reason: Reason, wanted: Hold) -> Denial {
  @inherited.denial(reason, wanted.lock, wanted.mode)
}

// Gives up this process's share of its holds. Each lasts for as long as anything else has it.
fn OwnHolds.release(self, folder: Path) {
  claim succeeds

  Descriptors.close_copies()
  for record in @posted { record.remove_if_ended(folder) }
}
