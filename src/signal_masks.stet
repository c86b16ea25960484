// What /proc says about this process's signals.
import io
import unix

// Whether this process was started with the signal ignored, as SIGINT is after a script's `&`.
pub fn is_ignored(kind: unix.SignalKind) -> Bool {
  text = io.read("/proc/self/status").utf8_lossy()
  text.lines().any(line => {
    line.strip_prefix("SigIgn:") is some(mask) and has_signal(mask.trim(), kind)
  })
}

// Each hex digit stands for four signals, from the right.
fn has_signal(mask: Str, kind: unix.SignalKind) -> Bool {
  bit = kind.number - 1
  mask.get(mask.size - 1 - bit / 4) is some(digit)
    and digit.to_digit(16) is some(bits)
    and ((bits >> (bit % 4)) & 1) == 1
}
