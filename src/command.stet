// Runs the wrapped command, as nearly as possible as a shell would have.
//
// The wrapper stays as its parent, and doesn't replace itself. So the lock lasts even if the
// command closes its descriptors, as ssh does.
import exec
import io
import sockets
import system
import tasks
import unix
import ./exit_codes
import ./relay
import ./signal_masks
import ./witness { Witness }

// As much of a file as Linux itself reads to tell its format.
const head_size = 256
const escape = 0x1b

pub type CommandLine = List<Text> where it.size > 0

type Ending = exited(u8) | killed(signal: Int)

// Returns the exit code that a shell would report. `on_start` is given the command's process ID.
pub fn run(command_line: CommandLine, variables: [exec.EnvVar], on_start: fn(Int)) -> u8 {
  ending = run_to_end(command_line, variables, on_start)
  Witness.stop()
  match ending {
    :exited(code) => code
    :killed(signal) => {
      // A shell only stops its script at Ctrl-C if the command died of it, so the wrapper does too.
      // Where it can't, as when it's process 1, the exit code has to do.
      if signal == unix.SignalKind.int.number and Process.pid() > 1 {
        Signals.exit_with_signal(:int)
      }

      u8(128 + signal)
    }
  }
}

fn run_to_end(command_line: CommandLine, variables: [exec.EnvVar], on_start: fn(Int)) -> Ending {
  program = command_line[0]
  options = exec.Start {
    input: :inherit,
    output: :inherit,
    error: :inherit,
    group: :inherit,
    passes_inherited_fds: true,
    settings: withheld_variables() + variables,
  }

  sockets.receive_signals(relay.received, signals => {
    code = match start(program, command_line[1..], options) {
      :started(child) => {
        early = relay.begin(child, signals)
        on_start(Exec.pid(child))
        return unless_interrupted(wait_for(child, signals), early)
      }
      :not_runnable =>
        io.report(exit_codes.cannot_run, "nestlock: {program}: this machine can't run it")
      :failed(:missing) => io.report(exit_codes.not_found, "nestlock: {program}: command not found")
      :failed(reason) => io.report(exit_codes.cannot_run, "nestlock: {program}: {reason}")
    }

    unless_interrupted(:exited(code), relay.unread(signals))
  })
}

// A Ctrl-C that came as the command was starting would have killed it, had there been no wrapper.
// So it stops the script, even if the command has managed to exit.
fn unless_interrupted(ending: Ending, early: Set<unix.SignalKind>) -> Ending {
  if early.has(:int) and not signal_masks.is_ignored(:int) {
    :killed(unix.SignalKind.int.number)
  } else {
    ending
  }
}

// If the wrapper is killed, a detached command carries on, and keeps the lock.
fn start(program: Str, arguments: [Text], options: exec.Start) -> exec.DetachedResult {
  started = exec.start_detached(exec.any_program(program, arguments), options)
  if started is not :not_runnable { return started }

  path = exec.which(system.any_setting(program)) else return :not_runnable
  var head = [u8(0); head_size]
  size = io.open(path).read_at(0, edit head) catch e { return :failed(e.reason) }
  if not is_plain_script(head[..size]) { return :not_runnable }
  exec.start_detached(exec.any_program("/bin/sh", [exec.path_argument(path)] + arguments), options)
}

// Whether a file that starts like this is a script with no #! line. One may have an archive after
// its code, so a NUL only marks a binary if the first line isn't text either.
fn is_plain_script(head: [u8]) -> Bool {
  is_binary = head.starts_with([0x7f, 'E', 'L', 'F'])
    or (head.has(0) and head.cut('\n').0.any(c => c < ' ' and not c.is_space() and c != escape))
  not is_binary and not head.starts_with("#!")
}

// The runtime keeps these from a child unless they're named.
fn withheld_variables() -> List<exec.EnvVar> {
  Env.names().filter(name => name.starts_with("STET_")).filter_map(name => {
    exec.any_env(system.any_setting(name), try Env.get_any(name))
  })
}

fn wait_for(child: exec.ChildId, signals: sockets.SignalQueue) -> Ending {
  (ending, _) =
    tasks.race(() => exec.wait_for_end(child), () => relay.keep_passing_on(child, signals))
  match ending {
    :exited(code) => :exited(u8(code))
    :killed(number) => :killed(number)
    :gone | :timed_out => panic("only this task waits for the command, and nothing cancels it")
  }
}
