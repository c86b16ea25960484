import cli
import exec
import io
import tasks
import ./admission { Admitted }
import ./arguments { Request }
import ./chain
import ./command
import ./denial { Denial }
import ./descriptors
import ./exit_codes
import ./inheritance
import ./jobs
import ./lock_folder
import ./messages
import ./notices
import ./own_children
import ./queue
import ./records
import ./reports { Reporter }
import ./rules
import ./sharing
import ./signatures
import ./status
import ./waiting
import ./ranking

// There's no other way to take a hold or to run a command, so `run_locked`'s claims cover them all.
claim never uses lock_folder.acquire except [waiting.take_turn]
claim never uses waiting.take_turn except [run_locked]
claim never uses command.run except [run_locked]

claim never uses programs except [
  command.run,
  lock_folder.acquire,
  descriptors.Descriptors,
  own_children.OwnChildren,
]

// Only the listing and the reports read a record, so none decides who gets a lock.
claim never uses records.read_one except [status.lines, status.in_its_way]

// That would also take the lock from a descendant that's still running.
claim never uses io.File.unlock

// Only a file that's named like a notice, a place in line or a record, or this process's own draft,
// is ever removed.
claim never uses io.remove

claim never uses io.Folder.remove except [
  notices.remove,
  queue.remove,
  records.remove,
  sharing.publish,
]

// These would make a file or a folder with the permissions that the umask gives it.
claim never uses io.create_new
claim never uses io.make_folders
claim never uses io.Folder.create_new except [sharing.make_file, sharing.make_read_only]
claim never uses io.Folder.make_folders except [sharing.make_folder]

fn run_locked(request: Request) -> u8 {
  // The rules are given this folder's ranking, and the holds that the descriptors prove.
  claim before rules.decide_all(ranking, held, _, _) {
    lock_folder.read_ranking(request.folder) returned ranking
      and any inheritance.discover(locks, _) returned inherited {
        locks == request.folder and held == inherited.chain.held
      }
  }

  // They're asked about all the locks that were named, in order of rank.
  claim before rules.decide_all(given, _, locks, mode) {
    mode == request.mode and ranking.Ranking.in_order(given, request.locks) returned locks
  }

  // There's no waiting until the chain is verified and the rules have allowed every hold. Those are
  // then taken one at a time, in that order.
  claim before waiting.take_turn(locks, wanted, _, _, _, _, _) {
    locks == request.folder
      and (every inheritance.discover(_, told) returned inherited {
        (any inheritance.links_in_variable returned some(links) { links == told })
          and chain.Chain.unproven_link(inherited.chain) returned none
      })
      and (every waiting.take_turn returned outcome { outcome is :acquired })
      and any rules.decide_all returned holds { holds.get(waiting.take_turn.calls.size) == wanted }
  }

  // Nor until none of them has been found to be kept out by a hold that a caller is presumed to
  // have.
  claim before waiting.take_turn(_, _, _, _, _, _, _) {
    any rules.decide_all returned holds {
      inheritance.Inheritance.first_presumed(_, request.folder, holds) returned none
    }
  }

  // The waits all count from one moment, and have one reporter.
  claim Reporter.new.calls.size <= 1
  claim before waiting.take_turn(_, _, _, _, _, timeout, started) {
    timeout == request.timeout
      and every waiting.take_turn(started: earlier) returned _ { earlier == started }
  }

  // The command doesn't start without every lock that was named.
  claim before command.run(words, _, _) {
    words == request.command_line and every lock in request.locks {
      any waiting.take_turn(_, hold) returned :acquired {
        hold.lock == lock and hold.mode == request.mode
      }
    }
  }

  // The wrapper keeps its own copies of the holds until the command has ended.
  claim before command.run(_, _, _) {
    descriptors.Descriptors.close_copies never called and last io.real_path returned _
  }

  claim before descriptors.Descriptors.close_copies() {
    command.run returned _
      or command.run failed _
      or not (last waiting.take_turn returned :acquired and last io.real_path returned _)
  }

  // If it returns or fails, it keeps none that it took.
  claim after waiting.take_turn returned :acquired { descriptors.Descriptors.close_copies called }

  // Unless it fails or runs the command, it prints a report that was given this request's chain.
  claim if succeeds {
    command.run called or any io.print_error(text) returned _ { messages.report returned text }
  }

  claim before io.print_error(text) {
    messages.report returned text or messages.still_waiting returned text
  }

  claim before messages.report(denial) {
    any chain.Chain.lines(_, _, lock, mode) returned given {
      given == denial.chain_lines
        and mode == request.mode
        and any name in request.locks { name == lock }
    }
  }

  signatures.announce_wrapper()
  run_admitted(request, admission.admit(request)) catch Denial(denial) {
    io.print_error(messages.report(denial))
    denial.exit_code()
  }
}

fn run_admitted(request: Request, take admitted: Admitted) -> u8 {
  folder = request.folder
  holds = take admitted.holds
  var inherited = take admitted.inherited
  for hold in holds { records.sweep(folder, hold) }

  // It may have taken some itself, before its exec, as `flock --no-fork` does.
  for flock in inherited.flocks {
    if flock.owner == inherited.wrapper { _ = signatures.vouch_for(flock) }
  }

  jobs.disown_all()
  var posted = List<records.Posted>()
  var reporter = Reporter.new(request.report_after, request.timeout)
  started = Clock.monotonic()
  code = {
    for at, hold in holds {
      invariant waiting.take_turn.calls.size == at
      invariant every i in 0..at {
        any waiting.take_turn(_, taken) returned :acquired { taken == holds[i] }
      }

      records.note_awaited(posted, hold.lock)
      asker = inherited.asker(hold, request.command_line)
      lines = inherited.lines(hold.lock, hold.mode)
      match waiting.take_turn(folder, hold, asker, lines, edit reporter, request.timeout, started) {
        :acquired => {}
        :would_deadlock(circle) => fail Denial {
          reason: :would_deadlock(hold.lock, inherited.chain.folder, circle),
          chain_lines: lines,
        }
        :timed_out => fail Denial {
          reason: :timed_out(hold.lock, reporter.in_its_way),
          chain_lines: lines,
        }
      }

      posted.push(records.post_hold(folder, hold, asker))
      inherited.add(hold, request.command_line)
    }

    // The command may look at the listing before it has been noted there.
    if holds.size > 1 { records.note_awaited(posted, none) }
    variables: List<exec.EnvVar> = [
      // The path is absolute, so that it still works after a script changes its working folder.
      exec.any_env("NESTLOCK_DIR", io.real_path(folder)),
      inherited.variable(),
    ]

    command.run(request.command_line, variables, pid => records.note_command(posted, pid))
  } catch e {
    records.end_holds(folder, posted)
    fail e
  }

  records.end_holds(folder, posted)
  for hold in holds { records.sweep(folder, hold) }
  tasks.quit(code)
}

fn show_status(folder: Path, only: List<Text>?) -> u8 {
  // It only reads, and doesn't so much as try a lock.
  claim never uses files except [
    files.read,
    descriptors.Descriptors.ending_in,
    descriptors.Descriptors.is_marked,
  ]
  claim never uses io.File.lock
  claim never uses io.Folder.lock
  claim never uses io.lock

  ranking = lock_folder.read_ranking(folder)
  locks: List<Text> = if only is some(names) { ranking.in_order(names) } else { copy ranking.locks }
  if locks.first_where(lock => ranking.rank(lock) is none) is some(lock) {
    io.print_error("nestlock: {messages.refusal(:undeclared, lock, ranking)}")
    return exit_codes.refused
  }

  text = status.lines(folder, locks).map(line => "{line}\n").join("")
  io.write_stdout(text) catch io.Error { reason: :closed, .. } { return exit_codes.closed_pipe }
  0
}

fn run_command_line() -> u8 {
  match arguments.read() {
    :run(request) => run_locked(request)
    :show_status(folder, locks) => show_status(folder, locks)
  }
}

fn main() -> u8 {
  run_command_line() catch e {
    match e {
      cli.Error(mistake) => cli.report(mistake)
      else => io.report(exit_codes.failed, "nestlock: {e}")
    }
  }
}
