// A child process that stands by in the wrapper's group, to tell how a signal was sent.
//
// Linux doesn't say whether a signal was for one process or its whole group. But nobody signals the
// witness alone, so if it got one, the group did. It's a bare fork, since starting a program would
// add half again to the time that a call takes.
pub port Witness {
  // It watches for these signals from now on, and sends this process SIGCHLD whenever it gets one.
  // It has none of this process's descriptors, and doesn't outlive it. It may fail to start, and
  // then it gets none.
  start(signals: [Int])

  // Returns those that it has got since it was last asked, up to this very moment.
  take_signals() -> List<Int>

  is_in_group_of(pid: Int) readonly -> Bool
  stop()
}
