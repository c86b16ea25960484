// Verifies a request's chain, and asks the rules about its locks, before there's any waiting.
import ./arguments { Request }
import ./inheritance { Inheritance }
import ./lock_folder
import ./rules { Hold }

// `holds` are the ones to take, in order.
pub data Admitted { inherited: Inheritance, holds: List<Hold> }

// Fails with a Denial if the request is refused.
pub fn admit(request: Request) -> Admitted {
  claim if succeeds {
    every hold in result.holds { hold.mode == request.mode and request.locks.has(hold.lock) }
  }

  Request { folder, mode, .. } = request
  ranking = lock_folder.read_ranking(folder)
  locks = ranking.in_order(request.locks)
  told = inheritance.links_in_variable()
  var inherited = inheritance.discover(folder, told else [])
  if told is none { fail inherited.denial(:damaged_variable, locks[0], mode) }
  if inherited.chain.unproven_link() is some(link) {
    fail inherited.denial(:unproven_hold(link.hold.lock), locks[0], mode)
  }

  holds = rules.decide_all(ranking, inherited.chain.held, locks, mode) catch refused {
    prove request.locks.has(refused.lock)
    fail inherited.denial(:against_rules(refused, ranking), refused.lock, mode)
  }

  prove every hold in holds { hold.mode == mode and request.locks.has(hold.lock) }
  if inherited.presumption(folder, holds) is some(presumption) {
    inherited.add_presumed(presumption)
    lock = presumption.kept_out.lock
    prove request.locks.has(lock)
    fail inherited.denial(:presumed_hold(lock), lock, mode)
  }

  Admitted { inherited, holds }
}
