import cli
import exec
import io
import settings
import system
import tasks
import ./chain
import ./command
import ./deadlock { Waiter }
import ./descriptors
import ./inheritance
import ./jobs
import ./lock_folder
import ./messages
import ./notices
import ./own_children
import ./queue
import ./records
import ./reports { Reporter }
import ./rules { Mode }
import ./sharing
import ./signatures
import ./status
import ./waiting
import ./ranking

const refused_code: u8 = 123
const timed_out_code: u8 = 124
const failed_code: u8 = 125
const closed_pipe_code: u8 = 141

const default_report_after = 30s

// There's no other way to take a hold or to run a command, so `run_locked`'s claims cover them all.
claim never uses lock_folder.acquire except [waiting.take_turn]
claim never uses waiting.take_turn except [run_locked]
claim never uses command.run except [run_locked]

claim never uses programs except [
  command.run,
  lock_folder.acquire,
  descriptors.Descriptors,
  own_children.OwnChildren,
]

// Only the listing and the reports read a record, so none decides who gets a lock.
claim never uses records.read_one except [status.lines, status.in_its_way]

// That would also take the lock from a descendant that's still running.
claim never uses io.File.unlock

// Only a file that's named like a notice, a place in line or a record, or this process's own draft,
// is ever removed.
claim never uses io.remove

claim never uses io.Folder.remove except [
  notices.remove,
  queue.remove,
  records.remove,
  sharing.publish,
]

// These would make a file or a folder with the permissions that the umask gives it.
claim never uses io.create_new
claim never uses io.make_folders
claim never uses io.Folder.create_new except [sharing.make_file, sharing.make_read_only]
claim never uses io.Folder.make_folders except [sharing.make_folder]

// Runs a command while holding a lock, which the scripts that it calls can reenter. LOCK may be a
// list, such as image,rootfs.
data Options {
  dir: cli.File?,  // the folder of locks, with their ranking in DIR/ranks (default: $NESTLOCK_DIR)
  shared: Bool,  // let other shared holders in
  timeout: Timeout?,  // give up after this long, such as 30s, or 0s not to wait
  report_after: Timeout?,  // say who is in the way after waiting this long (default: 30s)
  status: Bool,  // run no command, but list who has LOCK and who waits. Leave LOCK out to list all
  lock: Text,
  command: cli.Rest,
}

type Timeout = Duration where it >= 0s, "can't be negative"

Options is cli.Cli {
  dir as "-d --dir DIR"
  shared as "-s --shared"
  timeout as "-t --timeout TIME"
  report_after as "--report-after TIME"
  lock as "LOCK"
  command as "COMMAND"
}

// `--status` with no LOCK, which std/cli doesn't let Options leave out before its COMMAND.
data Overview { dir: Text?, status: Bool }

Overview is cli.Cli { dir as "-d --dir DIR" }

data Request {
  locks: List<Text>,
  mode: Mode,
  timeout: Duration,
  report_after: Duration,
  command_line: command.CommandLine,
}

type Task = run(Request) | show_status(locks: List<Text>)

fn names_in(list: Str) -> List<Text> {
  names: List<Text> = list.split(',').map(name => copy name)
  if names.size > 1 and names.has("") {
    fail cli.invalid("nestlock", "the list of locks has an empty name")
  }

  if Set.of(names).size < names.size {
    fail cli.invalid("nestlock", "the list of locks has a name twice")
  }

  names
}

fn Options.task(self) -> Task {
  var words = @command.texts()
  if words.first() is some(first) and first.starts_with("-") {
    if first != "--" {
      fail cli.invalid("nestlock", "options go before the lock's name")
    }

    _ = words.remove(0)
  }

  if @status {
    has_options = @shared or @timeout is not none or @report_after is not none
    if words.is_empty() and not has_options { return :show_status(names_in(@lock)) }
    fail cli.invalid("nestlock", "--status takes no command, and no option but --dir")
  }

  if words.is_empty() {
    fail cli.invalid("nestlock", "a command is needed after the lock's name")
  }

  :run(Request {
    locks: names_in(@lock),
    mode: if @shared { :shared } else { :exclusive },
    timeout: @timeout else forever,
    report_after: @report_after else default_report_after,
    command_line: words,
  })
}

fn run_locked(folder: Path, request: Request) -> u8 {
  // The rules are given this folder's ranking, and the holds that the descriptors prove.
  claim before rules.decide_all(ranking, held, _, _) {
    lock_folder.read_ranking(folder) returned ranking
      and any inheritance.discover(locks, _) returned inherited {
        locks == folder and held == inherited.chain.held
      }
  }

  // They're asked about all the locks that were named, in order of rank.
  claim before rules.decide_all(given, _, locks, mode) {
    mode == request.mode and ranking.Ranking.in_order(given, request.locks) returned locks
  }

  // There's no waiting until the chain is verified and the rules have allowed every hold. Those are
  // then taken one at a time, in that order.
  claim before waiting.take_turn(locks, wanted, _, _, _, _, _) {
    locks == folder
      and (every inheritance.discover(_, told) returned inherited {
        (any inheritance.links_in_variable returned some(links) { links == told })
          and chain.Chain.unproven_link(inherited.chain) returned none
      })
      and (every waiting.take_turn returned outcome { outcome is :acquired })
      and any rules.decide_all returned holds { holds.get(waiting.take_turn.calls.size) == wanted }
  }

  // Nor until none of them has been found to be kept out by a hold that a caller is presumed to
  // have.
  claim before waiting.take_turn(_, _, _, _, _, _, _) {
    any rules.decide_all returned holds {
      inheritance.Inheritance.first_presumed(_, folder, holds) returned none
    }
  }

  // The waits all count from one moment, and have one reporter.
  claim Reporter.new.calls.size <= 1
  claim before waiting.take_turn(_, _, _, _, _, timeout, started) {
    timeout == request.timeout
      and every waiting.take_turn(started: earlier) returned _ { earlier == started }
  }

  // The command doesn't start without every lock that was named.
  claim before command.run(words, _, _) {
    words == request.command_line and every lock in request.locks {
      any waiting.take_turn(_, hold) returned :acquired {
        hold.lock == lock and hold.mode == request.mode
      }
    }
  }

  // The wrapper keeps its own copies of the holds until the command has ended.
  claim before command.run(_, _, _) {
    descriptors.Descriptors.close_copies never called and last io.real_path returned _
  }

  claim before descriptors.Descriptors.close_copies() {
    command.run returned _
      or command.run failed _
      or not (last waiting.take_turn returned :acquired and last io.real_path returned _)
  }

  // If it returns or fails, it keeps none that it took.
  claim after waiting.take_turn returned :acquired { descriptors.Descriptors.close_copies called }

  // Unless it fails or runs the command, it prints a report that was given this request's chain.
  claim if succeeds {
    command.run called or any io.print_error(text) returned _ { messages.report returned text }
  }

  claim before io.print_error(text) {
    messages.report returned text or messages.still_waiting returned text
  }

  claim before messages.report(_, lines, _, _) {
    any chain.Chain.lines(_, _, lock, mode) returned given {
      given == lines and mode == request.mode and any name in request.locks { name == lock }
    }
  }

  signatures.announce_wrapper()
  ranking = lock_folder.read_ranking(folder)
  locks = ranking.in_order(request.locks)
  told = inheritance.links_in_variable()
  var inherited = inheritance.discover(folder, told else [])
  first_lines = inherited.lines(locks[0], request.mode)
  if told is none { return refuse(messages.damaged_variable, first_lines) }
  if inherited.chain.unproven_link() is some(link) {
    return refuse(messages.unproven(link.hold.lock), first_lines)
  }

  holds = rules.decide_all(ranking, inherited.chain.held, locks, request.mode) catch refused {
    reason = messages.refusal(refused.reason, refused.lock, ranking)
    return refuse(reason, inherited.lines(refused.lock, request.mode))
  }

  if inherited.first_presumed(folder, holds) is some(hold) {
    return refuse(messages.presumed(hold.lock), inherited.lines(hold.lock, request.mode))
  }

  for hold in holds { records.sweep(folder, hold) }

  // It may have taken some itself, before its exec, as `flock --no-fork` does.
  for flock in inherited.flocks {
    if flock.owner == inherited.wrapper { _ = signatures.vouch_for(flock) }
  }

  jobs.disown_all()
  var posted = List<records.Posted>()
  var reporter = Reporter.new(request.report_after, request.timeout)
  started = Clock.monotonic()
  code = {
    for at, hold in holds {
      invariant waiting.take_turn.calls.size == at
      invariant every i in 0..at {
        any waiting.take_turn(_, taken) returned :acquired {
          taken.lock == locks[i] and taken.mode == request.mode
        }
      }

      records.note_awaited(posted, hold.lock)
      asker = inherited.asker(hold, request.command_line)
      lines = inherited.lines(hold.lock, hold.mode)
      match waiting.take_turn(folder, hold, asker, lines, edit reporter, request.timeout, started) {
        :acquired => {}
        :would_deadlock(circle) => {
          records.end_holds(folder, posted)
          reason = messages.would_deadlock(hold.lock, inherited.chain.folder, circle)
          return refuse(reason, lines, circle)
        }
        :timed_out => {
          records.end_holds(folder, posted)
          headline = "timed out waiting for {hold.lock}"
          io.print_error(messages.report(headline, lines, in_its_way: reporter.in_its_way))
          return timed_out_code
        }
      }

      posted.push(records.post_hold(folder, hold, asker))
      inherited.add(hold, request.command_line)
    }

    // The command may look at the listing before it has been noted there.
    if holds.size > 1 { records.note_awaited(posted, none) }
    variables: List<exec.EnvVar> = [
      // The path is absolute, so that it still works after a script changes its working folder.
      exec.any_env("NESTLOCK_DIR", io.real_path(folder)),
      inherited.variable(),
    ]

    command.run(request.command_line, variables, pid => records.note_command(posted, pid))
  } catch e {
    records.end_holds(folder, posted)
    fail e
  }

  records.end_holds(folder, posted)
  for hold in holds { records.sweep(folder, hold) }
  tasks.quit(code)
}

fn refuse(reason: Str, chain_lines: [Text], circle: [Waiter] = []) -> u8 {
  io.print_error(messages.report("refused: {reason}", chain_lines, circle))
  refused_code
}

fn show_status(folder: Path, only: List<Text>?) -> u8 {
  // It only reads, and doesn't so much as try a lock.
  claim never uses files except [
    files.read,
    descriptors.Descriptors.ending_in,
    descriptors.Descriptors.is_marked,
  ]
  claim never uses io.File.lock
  claim never uses io.Folder.lock
  claim never uses io.lock

  ranking = lock_folder.read_ranking(folder)
  locks: List<Text> = if only is some(names) { ranking.in_order(names) } else { copy ranking.locks }
  if locks.first_where(lock => ranking.rank(lock) is none) is some(lock) {
    io.print_error("nestlock: {messages.refusal(:undeclared, lock, ranking)}")
    return refused_code
  }

  text = status.lines(folder, locks).map(line => "{line}\n").join("")
  io.write_stdout(text) catch io.Error { reason: :closed, .. } { return closed_pipe_code }
  0
}

fn folder_in_variable() -> Path {
  settings.path("NESTLOCK_DIR")
    else fail cli.invalid("nestlock", "name the folder of locks with --dir or NESTLOCK_DIR")
}

fn run_command_line() -> u8 {
  options = cli.read<Options>("nestlock") catch e {
    words = Env.args()
    if e.reason is not :too_few or not words.any(word => word == "--status") { fail e }
    overview = cli.parse<Overview>("nestlock", words.map(word => word[..]))
    return show_status(
      overview.dir.map(dir => system.any_path(dir)) else folder_in_variable(),
      none,
    )
  }

  task = options.task()
  folder = options.dir?.path() else folder_in_variable()
  match task {
    :run(request) => run_locked(folder, request)
    :show_status(locks) => show_status(folder, locks)
  }
}

fn main() -> u8 {
  run_command_line() catch e {
    match e {
      cli.Error(mistake) => cli.report(mistake)
      else => io.report(failed_code, "nestlock: {e}")
    }
  }
}
