test "a mask of signals is read from the right" {
  ignored = unix.SignalKind.all.filter(kind => has_signal("8000000000004002", kind))
  expect ignored == [:term, :int, :rt30]
}
