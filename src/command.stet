// Runs the wrapped command, as nearly as possible as a shell would have.
//
// The wrapper stays as its parent, and doesn't replace itself. So the lock lasts even if the
// command closes its descriptors, as ssh does.
import exec
import io
import system

const cannot_run_code: u8 = 126
const not_found_code: u8 = 127

pub type CommandLine = List<Text> where it.size > 0

// Returns the exit code that a shell would report.
pub fn run(command_line: CommandLine, variables: [exec.EnvVar]) -> u8 {
  program = command_line[0]
  options = exec.Start {
    input: :inherit,
    output: :inherit,
    error: :inherit,
    group: :inherit,
    passes_inherited_fds: true,
    settings: withheld_variables() + variables,
  }

  // If the wrapper is killed, a detached command carries on, and keeps the lock.
  match exec.start_detached(exec.any_program(program, command_line[1..]), options) {
    :started(child) => wait_for(child)
    :not_runnable =>
      io.report(cannot_run_code, "nestlock: {program}: it isn't a program, and has no #! line")
    :failed(:missing) => io.report(not_found_code, "nestlock: {program}: command not found")
    :failed(reason) => io.report(cannot_run_code, "nestlock: {program}: {reason}")
  }
}

// The runtime keeps these from a child unless they're named.
fn withheld_variables() -> List<exec.EnvVar> {
  Env.names().filter(name => name.starts_with("STET_")).filter_map(name => {
    exec.any_env(system.any_setting(name), try Env.get_any(name))
  })
}

fn wait_for(child: exec.ChildId) -> u8 {
  match exec.wait_for_end(child) {
    :exited(code) => u8(code)
    :killed(signal) => u8(128 + signal)
    :gone | :timed_out => panic("only this task waits for the command, and it has no time limit")
  }
}
