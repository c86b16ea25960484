// Reads the command line.
import cli
import settings
import system
import ./command { CommandLine }
import ./rules { Mode }

const default_report_after = 30s

// Runs a command while holding a lock, which the scripts that it calls can reenter. LOCK may be a
// list, such as image,rootfs.
data Options {
  dir: cli.File?,  // the folder of locks, with their ranking in DIR/ranks (default: $NESTLOCK_DIR)
  shared: Bool,  // let other shared holders in
  timeout: Timeout?,  // give up after this long, such as 30s, or 0s not to wait
  report_after: Timeout?,  // say who is in the way after waiting this long (default: 30s)
  status: Bool,  // run no command, but list who has LOCK and who waits. Leave LOCK out to list all
  lock: Text,
  command: cli.Rest,
}

type Timeout = Duration where it >= 0s, "can't be negative"

Options is cli.Cli {
  dir as "-d --dir DIR"
  shared as "-s --shared"
  timeout as "-t --timeout TIME"
  report_after as "--report-after TIME"
  lock as "LOCK"
  command as "COMMAND"
}

// `--status` with no LOCK, which std/cli doesn't let Options leave out before its COMMAND.
data Overview { dir: Text?, status: Bool }

Overview is cli.Cli { dir as "-d --dir DIR" }

pub data Request {
  folder: Path,
  locks: List<Text>,
  mode: Mode,
  timeout: Duration,
  report_after: Duration,
  command_line: CommandLine,
}

// With no locks, the status is shown for all of them.
pub type Task = run(Request) | show_status(folder: Path, locks: List<Text>?)

pub fn read() -> Task {
  options = cli.read<Options>("nestlock") catch e {
    words = Env.args()
    if e.reason is not :too_few or not words.any(word => word == "--status") { fail e }
    overview = cli.parse<Overview>("nestlock", words.map(word => word[..]))
    folder = overview.dir.map(dir => system.any_path(dir)) else folder_in_variable()
    return :show_status(folder, none)
  }

  words = options.command_words()
  locks = names_in(options.lock)
  folder = options.dir?.path() else folder_in_variable()
  if options.status { return :show_status(folder, locks) }

  :run(Request {
    folder,
    locks,
    mode: if options.shared { :shared } else { :exclusive },
    timeout: options.timeout else forever,
    report_after: options.report_after else default_report_after,
    command_line: words,
  })
}

fn names_in(list: Str) -> List<Text> {
  names: List<Text> = list.split(',').map(name => copy name)
  if names.size > 1 and names.has("") {
    fail cli.invalid("nestlock", "the list of locks has an empty name")
  }

  if Set.of(names).size < names.size {
    fail cli.invalid("nestlock", "the list of locks has a name twice")
  }

  names
}

// There are none with `--status`, and otherwise at least one.
fn Options.command_words(self) -> List<Text> {
  var words = @command.texts()
  if words.first() is some(first) and first.starts_with("-") {
    if first != "--" {
      fail cli.invalid("nestlock", "options go before the lock's name")
    }

    _ = words.remove(0)
  }

  if @status {
    has_options = @shared or @timeout is not none or @report_after is not none
    if words.is_empty() and not has_options { return words }
    fail cli.invalid("nestlock", "--status takes no command, and no option but --dir")
  }

  if words.is_empty() {
    fail cli.invalid("nestlock", "a command is needed after the lock's name")
  }

  words
}

fn folder_in_variable() -> Path {
  settings.path("NESTLOCK_DIR")
    else fail cli.invalid("nestlock", "name the folder of locks with --dir or NESTLOCK_DIR")
}
