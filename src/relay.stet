// Passes the wrapper's signals on to its command, so that each arrives once.
//
// The command stays in the wrapper's process group, for the sake of the terminal, Ctrl-Z and
// SIGKILL. So it has already had whatever was sent to that group, and a second copy would make many
// programs abandon their cleanup.
import exec
import sockets { SignalQueue }
import tasks
import unix { SignalKind }
import ./witness { Witness }

const forwarded: List<SignalKind> = [:term, :hup, :int, :quit, :usr1, :usr2]

// The witness sends :chld when it has something to tell.
pub const received: List<SignalKind> = forwarded + [:chld]

// Signals of one kind that come within this time count as one. timeout(1) signals its child and
// then its group, and systemd signals each process in turn.
const moment = 5ms

// Call it as soon as the command has started. Returns the signals that came before that. However
// they were sent, the command may not have been there to get them, so they're all passed on.
pub fn begin(child: exec.ChildId, signals: SignalQueue) -> Set<SignalKind> {
  early = unread(signals)
  Witness.start(forwarded.map(kind => Int(kind.number)))
  for kind in early { pass_on(child, kind) }
  early
}

// Runs until it's canceled.
pub fn keep_passing_on(child: exec.ChildId, signals: SignalQueue) {
  // The wrapper's own copies of these may only show in the next round.
  var lately = List<Int>()
  loop {
    first = signals.next(wait: if lately.is_empty() { forever } else { 0s })
    if tasks.sleep(moment) is not :woke { return }

    var kinds = unread(signals)
    if first is some(kind) and forwarded.has(kind) { kinds.add(kind) }
    witnessed = Witness.take_signals()
    had = if Witness.is_in_group_of(Exec.pid(child)) { lately + witnessed } else { [] }
    for kind in kinds {
      if not had.has(kind.number) { pass_on(child, kind) }
    }

    lately = witnessed
  }
}

pub fn unread(signals: SignalQueue) -> Set<SignalKind> {
  var kinds = Set<SignalKind>()
  while signals.next(wait: 0s) is some(kind) {
    if forwarded.has(kind) { kinds.add(kind) }
  }

  kinds
}

fn pass_on(child: exec.ChildId, kind: SignalKind) {
  // This fails if the command has just exited or has become another user's. Either way, the
  // wrapper has to go on holding the lock until it has seen the end.
  _ = Exec.signal(child, kind, false)
}
