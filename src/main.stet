import cli
import exec
import io
import settings
import system
import ./command
import ./lock_folder
import ./messages
import ./procfs
import ./rules { Mode }

const refused_code: u8 = 123
const timed_out_code: u8 = 124
const failed_code: u8 = 125

// Runs a command while holding a lock, which the scripts that it calls can reenter.
data Options {
  dir: cli.File?,  // the folder of locks, with their ranking in DIR/ranks (default: $NESTLOCK_DIR)
  shared: Bool,  // let other shared holders in
  timeout: Timeout?,  // give up after this long, such as 30s, or 0s not to wait
  lock: Text,
  command: cli.Rest,
}

type Timeout = Duration where it >= 0s, "can't be negative"

Options is cli.Cli {
  dir as "-d --dir DIR"
  shared as "-s --shared"
  timeout as "-t --timeout TIME"
  lock as "LOCK"
  command as "COMMAND"
}

data Request { lock: Text, mode: Mode, timeout: Duration, program: Text, arguments: List<Text> }

fn Options.request(self) -> Request {
  var words = @command.texts()
  if words.first() is some(first) and first.starts_with("-") {
    if first != "--" {
      fail cli.invalid("nestlock", "options go before the lock's name")
    }

    _ = words.remove(0)
  }

  if words.is_empty() {
    fail cli.invalid("nestlock", "a command is needed after the lock's name")
  }

  Request {
    lock: @lock,
    mode: if @shared { :shared } else { :exclusive },
    timeout: @timeout else forever,
    program: words[0],
    arguments: words[1..],
  }
}

fn run_locked(folder: Path, request: Request) -> u8 {
  ranking = lock_folder.read_ranking(folder)
  flocks = procfs.own_locked_descriptors().map(descriptor => descriptor.flock)
  held = lock_folder.holds_among(folder, flocks).map(each => each.hold)
  hold = rules.decide(ranking, held, request.lock, request.mode) catch refusal {
    io.print_error("nestlock: refused: {messages.refusal(refusal, request.lock, ranking)}")
    return refused_code
  }

  lock_folder.acquire(folder, hold, request.timeout) catch lock_folder.TimedOut {} {
    return io.report(timed_out_code, "nestlock: timed out waiting for {request.lock}")
  }

  // The path is absolute, so that it still works after a script changes its working folder.
  variables = [exec.any_env("NESTLOCK_DIR", io.real_path(folder))]
  command.run(request.program, request.arguments, variables)
}

fn main() -> u8 {
  options = cli.read<Options>("nestlock") catch e { return cli.report(e) }
  request = options.request() catch e { return cli.report(e) }
  {
    folder = options.dir?.path()
      else settings.path("NESTLOCK_DIR")
      else return cli.report(
        cli.invalid("nestlock", "name the folder of locks with --dir or NESTLOCK_DIR")
      )

    run_locked(folder, request)
  } catch e {
    io.report(failed_code, "nestlock: {e}")
  }
}
