// What a call says about its waiting, for however many locks.
import io
import ./messages
import ./rules { Hold }
import ./status
import ./timeouts { time_left }

// `due` is how long into its wait it has yet to say that it's still waiting. `in_its_way` has the
// lines for its timeout's report.
pub type Reporter { due: Duration?, pub readonly in_its_way: List<Text> }

pub fn Reporter.new(report_after: Duration, timeout: Duration) -> Reporter {
  claim if timeout <= report_after { result.due is none } else { result.due == report_after }

  Reporter { due: if report_after < timeout { report_after } else { none }, in_its_way: [] }
}

pub fn Reporter.time_until_due(self, started: MonotonicTime) -> Duration {
  time_left(@due else return forever, started)
}

// Returns whether it printed.
pub fn Reporter.report_if_due(
  edit self,
  folder: Path,
  wanted: Hold,
  places_ahead: [Text],
  started: MonotonicTime,
) -> Bool {
  // It says so at most once, and only when the time has come.
  claim result == (io.print_error called)
  claim if result { @due is none } else { @due == old @due }
  claim before io.print_error(_) {
    (old @due) is some(due) and time_left(due, started) returned 0s
  }

  if @time_until_due(started) > 0s { return false }
  @due = none
  io.print_error(
    messages.still_waiting(wanted.lock, status.in_its_way(folder, wanted, places_ahead))
  )
  true
}

// Call it before leaving the line, which may let others in who were never in the way.
pub fn Reporter.note_timeout(edit self, folder: Path, wanted: Hold, places_ahead: [Text]) {
  @in_its_way = status.in_its_way(folder, wanted, places_ahead)
}
