// A call that runs a command, from end to end: it's admitted, takes its locks, and runs it.
import exec
import io
import ./admission { Admitted }
import ./arguments { Request }
import ./chain
import ./command
import ./denial { Denial }
import ./descriptors
import ./inheritance
import ./jobs
import ./lock_folder
import ./messages
import ./own_holds { OwnHolds }
import ./ranking
import ./records
import ./reports { Reporter }
import ./rules
import ./signatures
import ./waiting { Wait }

// Returns the exit code.
pub fn run(request: Request) -> u8 {
  // The rules are given this folder's ranking, and the holds that the descriptors prove.
  claim before rules.decide_all(ranking, held, _, _) {
    lock_folder.read_ranking(request.folder) returned ranking
      and any inheritance.discover(locks, _) returned inherited {
        locks == request.folder and held == inherited.chain.held
      }
  }

  // They're asked about all the locks that were named, in order of rank.
  claim before rules.decide_all(given, _, locks, mode) {
    mode == request.mode and ranking.Ranking.in_order(given, request.locks) returned locks
  }

  // There's no waiting until the chain is verified and the rules have allowed every hold. Those are
  // then taken one at a time, in that order.
  claim before Wait.take_hold(wait, wanted, _, _) {
    wait.folder == request.folder
      and (every inheritance.discover(_, told) returned inherited {
        (any inheritance.links_in_variable returned some(links) { links == told })
          and chain.Chain.unproven_link(inherited.chain) returned none
      })
      and (every Wait.take_hold returned outcome { outcome is :acquired(_) })
      and any rules.decide_all returned holds { holds.get(Wait.take_hold.calls.size) == wanted }
  }

  // Nor until none of them has been found to be kept out by a hold that a caller is presumed to
  // have.
  claim before Wait.take_hold {
    any rules.decide_all returned holds {
      inheritance.Inheritance.presumption(_, request.folder, holds) returned none
    }
  }

  // The waits all count from one moment, and have one reporter.
  claim Reporter.new.calls.size <= 1
  claim before Wait.take_hold(wait, _, _, _) {
    wait.timeout == request.timeout
      and every Wait.take_hold(earlier) returned _ { earlier.started == wait.started }
  }

  // The command doesn't start without every lock that was named.
  claim before command.run(words, _, _) {
    words == request.command_line and every lock in request.locks {
      any Wait.take_hold(_, hold) returned :acquired(_) {
        hold.lock == lock and hold.mode == request.mode
      }
    }
  }

  // The wrapper keeps its own copies of the holds until the command has ended.
  claim before command.run(_, _, _) {
    descriptors.Descriptors.close_copies never called and last io.real_path returned _
  }

  claim before descriptors.Descriptors.close_copies() {
    command.run returned _
      or command.run failed _
      or not (last Wait.take_hold returned :acquired(_) and last io.real_path returned _)
  }

  // If it returns or fails, it keeps none that it took.
  claim after Wait.take_hold returned :acquired(_) { descriptors.Descriptors.close_copies called }

  // Unless it fails or runs the command, it prints a report that was given this request's chain.
  claim if succeeds {
    command.run called or any io.print_error(text) returned _ { messages.report returned text }
  }

  claim before io.print_error(text) {
    messages.report returned text or messages.still_waiting returned text
  }

  claim before messages.report(denial) {
    any chain.Chain.lines(_, _, lock, mode) returned given {
      given == denial.chain_lines
        and mode == request.mode
        and any name in request.locks { name == lock }
    }
  }

  signatures.announce_wrapper()
  run_admitted(request, admission.admit(request)) catch Denial(denial) {
    io.print_error(messages.report(denial))
    denial.exit_code()
  }
}

fn run_admitted(request: Request, take admitted: Admitted) -> u8 {
  Admitted { inherited, holds } = take admitted
  for hold in holds { records.sweep(request.folder, hold) }

  // This process may have taken flocks and started jobs before it became a wrapper, by exec.
  signatures.vouch_for_own(inherited.flocks, inherited.wrapper)
  jobs.disown_all()

  code = own_holds.while_holding(request, holds, inherited, own => run_command(request, own))
  for hold in holds { records.sweep(request.folder, hold) }
  code
}

fn run_command(request: Request, own: OwnHolds) -> u8 {
  variables: List<exec.EnvVar> = [
    // The path is absolute, so that it still works after a script changes its working folder.
    exec.any_env("NESTLOCK_DIR", io.real_path(request.folder)),
    own.inherited.variable(),
  ]

  command.run(request.command_line, variables, pid => records.note_command(own.posted, pid))
}
