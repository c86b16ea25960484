test "a file's name gives back its hold" (level: u32, mode: Mode) {
  hold = Hold { lock: each("a", "linux-6.1", "x.0.lock"), level, mode }
  expect hold_on_file(file_name(hold), mode) == hold
}

test "no other file stands for a hold" {
  name = each("ranks", "a.lock", "a.00.lock", "a.+1.lock", "a.-1.lock", "a.0.lock.bak")
  expect hold_on_file(name, :exclusive) is none
}
